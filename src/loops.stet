// Tidies the loops of a practice. As in joins.stet, a move is named by its index in the lesson's
// danceable moves, so the requested ones come first, in the order that they were recorded.
part proofs/loops

import ./dance { Move }
import ./joins { Joiner, Walk, beats_of, is_whole_loop }

pub spec fn fits(moves: [Move], walk: [Int], beat_limit: Int) -> Bool {
  is_whole_loop(moves, walk) and beats_of(moves, walk) <= beat_limit
}

pub spec fn all_fit(moves: [Move], walks: [Walk], beat_limit: Int) -> Bool {
  every walk in walks { fits(moves, walk, beat_limit) }
}

pub spec fn any_has(walks: [Walk], move: Int) -> Bool {
  any walk in walks { walk.has(move) }
}

// Returns the same loop, beginning at this step.
pub fn rotated(walk: [Int], first: Int) -> Walk {
  require 0 <= first < walk.size
  claim result == walk[first..] + walk[..first]
  claim every move in walk { result.has(move) }

  walk[first..] + walk[..first]
}

// Returns the earliest requested move that's in this loop and in no other.
pub fn own_move(walks: [Walk], at: Int, requested_count: Size) -> Int? {
  require 0 <= at < walks.size
  claim if result is none {
    every move in 0..requested_count {
      if walks[at].has(move) {
        any i, other in walks { i != at and other.has(move) }
      }
    }
  }

  var is_elsewhere = List.filled(requested_count, false)
  for i, other in walks {
    invariant every move, is_set in is_elsewhere {
      if is_set {
        any j, earlier in walks { j != at and earlier.has(move) }
      }
    }

    if i == at { continue }
    for move in other {
      if move < requested_count { is_elsewhere[move] = true }
    }
  }

  walks[at].filter(move => move < requested_count and not is_elsewhere[move]).min()
}

// Drops loops, the last first, until each has a requested move of its own.
pub fn without_spares(take walks: List<Walk>, requested_count: Size) -> List<Walk> {
  claim every walk in result { (old walks).has(walk) }
  claim every move in 0..requested_count {
    if any_has(old walks, move) { any_has(result, move) }
  }

  for at in reverse 0..walks.size {
    if own_move(walks, at, requested_count) is none { _ = walks.remove(at) }
  }

  walks
}

// Returns one loop that dances both of these, if they meet in some position and fit the limit.
fn spliced(joiner: Joiner, a: [Int], b: [Int], beat_limit: Int) -> Walk? {
  spec moves = joiner.floor.moves
  proved require is_whole_loop(moves, a), is_whole_loop(moves, b)
  claim if result is some(both) {
    fits(moves, both, beat_limit)
      and (every move in a { both.has(move) })
      and every move in b { both.has(move) }
  }

  if joiner.length(a) + joiner.length(b) > beat_limit { return none }

  edges = joiner.floor.edges
  for i, move in a {
    if b.find_where(other => edges[other].0 == edges[move].0) is some(j) {
      proof rotation_is_loop(moves, a, i)
      proof rotation_is_loop(moves, b, j)
      prove joiner.floor.edges[b[if j == 0 { b.size - 1 } else { j - 1 }]].1 == edges[b[j]].0
      proof loops_splice(moves, a[i..] + a[..i], b[j..] + b[..j])
      return rotated(a, i) + rotated(b, j)
    }
  }

  none
}

// Splices loops together until no two can be.
pub fn merged(joiner: Joiner, take walks: List<Walk>, beat_limit: Int) -> List<Walk> {
  spec moves = joiner.floor.moves
  proved require all_fit(moves, walks, beat_limit)
  claim all_fit(moves, result, beat_limit)
  claim every move in 0..moves.size {
    if any_has(old walks, move) { any_has(result, move) }
  }

  var kept = List<Walk>()
  while walks.pop() is some(next) {
    invariant all_fit(moves, walks, beat_limit) and all_fit(moves, kept, beat_limit)
    invariant every move in 0..moves.size {
      if any_has(old walks, move) { any_has(walks, move) or any_has(kept, move) }
    }

    if kept.find_where(other => spliced(joiner, next, other, beat_limit) is not none) is some(at) {
      // The longer loop goes round again, since it may meet one that neither part could join.
      walks.push(spliced(joiner, next, kept.remove(at), beat_limit) else panic("it was just tried"))
    } else {
      kept.push(next)
    }
  }

  kept
}

// Puts the loops in order of need. `marks` has the number of shaky marks on each requested move.
pub fn most_needed_first(walks: [Walk], take marks: List<Int>) -> List<Walk> {
  claim every walk in result { walks.has(walk) }
  claim every walk in walks { result.has(walk) }

  count = marks.size
  var waiting = List.filled_by(walks.size, at => Waiting {
    walk: walks[at],
    requested: Set.of(walks[at].filter(move => move < count)).keys(),
    own_move: own_move(walks, at, count) else panic("the spare loops were dropped"),
  })

  var ordered = List<Walk>()
  while waiting.find_min_by(one => (-one.requested.sum(move => marks[move]), one.own_move))
      is some(at) {
    invariant (every walk in ordered { walks.has(walk) })
      and every one in waiting { walks.has(one.walk) }
    invariant every walk in walks { ordered.has(walk) or waiting.any(one => one.walk == walk) }

    next = waiting.remove(at)
    for move in next.requested { marks[move] = 0 }
    ordered.push(next.walk)
  }

  ordered
}

// `requested` has each of the loop's requested moves once.
data Waiting { walk: Walk, requested: List<Int>, own_move: Int }
