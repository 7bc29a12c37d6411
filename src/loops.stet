// Tidies the loops of a practice. As in joins.stet, a move is named by its index in the lesson's
// danceable moves, so the requested ones come first, in the order that they were recorded.
part proofs/loops

import ./dance { Move }
import ./joins { Joiner, beats_of, is_whole_loop }

pub type Loop = List<Int>

pub spec fn fits(moves: [Move], walk: [Int], beat_limit: Int) -> Bool {
  is_whole_loop(moves, walk) and beats_of(moves, walk) <= beat_limit
}

pub spec fn all_fit(moves: [Move], loops: [Loop], beat_limit: Int) -> Bool {
  every walk in loops { fits(moves, walk, beat_limit) }
}

pub spec fn any_has(loops: [Loop], move: Int) -> Bool {
  any walk in loops { walk.has(move) }
}

// Returns the same loop, beginning at this step.
pub fn rotated(walk: [Int], first: Int) -> Loop {
  require 0 <= first < walk.size
  claim result == walk[first..] + walk[..first]
  claim every move in walk { result.has(move) }

  walk[first..] + walk[..first]
}

// Returns the earliest requested move that's in this loop and in no other.
pub fn own_move(loops: [Loop], at: Int, requested_count: Size) -> Int? {
  require 0 <= at < loops.size
  claim if result is none {
    every move in 0..requested_count {
      if loops[at].has(move) {
        any i, other in loops { i != at and other.has(move) }
      }
    }
  }

  var is_elsewhere = List.filled(requested_count, false)
  for i, other in loops {
    invariant every move, is_set in is_elsewhere {
      if is_set {
        any j, earlier in loops { j != at and earlier.has(move) }
      }
    }

    if i == at { continue }
    for move in other {
      if move < requested_count { is_elsewhere[move] = true }
    }
  }

  loops[at].filter(move => move < requested_count and not is_elsewhere[move]).min()
}

// Drops loops, the last first, until each has a requested move of its own.
pub fn without_spares(take loops: List<Loop>, requested_count: Size) -> List<Loop> {
  claim every walk in result { (old loops).has(walk) }
  claim every move in 0..requested_count {
    if any_has(old loops, move) { any_has(result, move) }
  }

  for at in reverse 0..loops.size {
    if own_move(loops, at, requested_count) is none { _ = loops.remove(at) }
  }

  loops
}

// Returns one loop that dances both of these, if they meet in some position and fit the limit.
fn spliced(joiner: Joiner, a: [Int], b: [Int], beat_limit: Int) -> Loop? {
  spec moves = joiner.floor.moves
  proved require is_whole_loop(moves, a), is_whole_loop(moves, b)
  claim if result is some(both) {
    fits(moves, both, beat_limit)
      and (every move in a { both.has(move) })
      and every move in b { both.has(move) }
  }

  if joiner.length(a) + joiner.length(b) > beat_limit { return none }

  edges = joiner.floor.edges
  for i, move in a {
    if b.find_where(other => edges[other].0 == edges[move].0) is some(j) {
      proof rotation_is_loop(moves, a, i)
      proof rotation_is_loop(moves, b, j)
      prove joiner.floor.edges[b[if j == 0 { b.size - 1 } else { j - 1 }]].1 == edges[b[j]].0
      proof loops_splice(moves, a[i..] + a[..i], b[j..] + b[..j])
      return rotated(a, i) + rotated(b, j)
    }
  }

  none
}

// Splices loops together until no two can be.
pub fn merged(joiner: Joiner, take loops: List<Loop>, beat_limit: Int) -> List<Loop> {
  spec moves = joiner.floor.moves
  proved require all_fit(moves, loops, beat_limit)
  claim all_fit(moves, result, beat_limit)
  claim every move in 0..moves.size {
    if any_has(old loops, move) { any_has(result, move) }
  }

  var kept = List<Loop>()
  while loops.pop() is some(next) {
    invariant all_fit(moves, loops, beat_limit) and all_fit(moves, kept, beat_limit)
    invariant every move in 0..moves.size {
      if any_has(old loops, move) { any_has(loops, move) or any_has(kept, move) }
    }

    if kept.find_where(other => spliced(joiner, next, other, beat_limit) is not none) is some(at) {
      // The longer loop goes round again, since it may meet one that neither part could join.
      loops.push(spliced(joiner, next, kept.remove(at), beat_limit) else panic("it was just tried"))
    } else {
      kept.push(next)
    }
  }

  kept
}

// Puts the loops in order of need. `marks` has the number of shaky marks on each requested move.
pub fn most_needed_first(loops: [Loop], take marks: List<Int>) -> List<Loop> {
  claim every walk in result { loops.has(walk) }
  claim every walk in loops { result.has(walk) }

  count = marks.size
  var waiting = List.filled_by(loops.size, at => Waiting {
    walk: loops[at],
    requested: Set.of(loops[at].filter(move => move < count)).keys(),
    own_move: own_move(loops, at, count) else panic("the spare loops were dropped"),
  })

  var ordered = List<Loop>()
  while waiting.find_min_by(one => (-one.requested.sum(move => marks[move]), one.own_move))
      is some(at) {
    invariant (every walk in ordered { loops.has(walk) })
      and every one in waiting { loops.has(one.walk) }
    invariant every walk in loops { ordered.has(walk) or waiting.any(one => one.walk == walk) }

    next = waiting.remove(at)
    for move in next.requested { marks[move] = 0 }
    ordered.push(next.walk)
  }

  ordered
}

// `requested` has each of the loop's requested moves once.
data Waiting { walk: Loop, requested: List<Int>, own_move: Int }
