// Tidies the loops of a practice. As in joins.stet, a move is named by its index in the lesson's
// danceable moves, so the requested ones come first, in the order that they were recorded.
import ./joins { Joiner }

pub type Loop = List<Int>

// Returns the same loop, beginning at this step.
pub fn rotated(walk: [Int], first: Int) -> Loop {
  require 0 <= first < walk.size

  walk[first..] + walk[..first]
}

// Returns the earliest requested move that's in this loop and in no other.
pub fn own_move(loops: [Loop], at: Int, requested_count: Size) -> Int? {
  require 0 <= at < loops.size

  var is_elsewhere = List.filled(requested_count, false)
  for i, other in loops {
    if i == at { continue }
    for move in other {
      if move < requested_count { is_elsewhere[move] = true }
    }
  }

  loops[at].filter(move => move < requested_count and not is_elsewhere[move]).min()
}

// Drops loops, the last first, until each has a requested move of its own.
pub fn without_spares(take loops: List<Loop>, requested_count: Size) -> List<Loop> {
  for at in reverse 0..loops.size {
    if own_move(loops, at, requested_count) is none { _ = loops.remove(at) }
  }

  loops
}

// Returns one loop that dances both of these, if they meet in some position and fit the limit.
fn spliced(joiner: Joiner, a: [Int], b: [Int], beat_limit: Int) -> Loop? {
  if joiner.length(a) + joiner.length(b) > beat_limit { return none }

  edges = joiner.floor.edges
  for i, move in a {
    if b.find_where(other => edges[other].0 == edges[move].0) is some(j) {
      return rotated(a, i) + rotated(b, j)
    }
  }

  none
}

// Splices loops together until no two can be.
pub fn merged(joiner: Joiner, take loops: List<Loop>, beat_limit: Int) -> List<Loop> {
  var kept = List<Loop>()
  while loops.pop() is some(next) {
    if kept.find_where(other => spliced(joiner, next, other, beat_limit) is not none) is some(at) {
      // The longer loop goes round again, since it may meet one that neither part could join.
      loops.push(spliced(joiner, next, kept.remove(at), beat_limit) else panic("it was just tried"))
    } else {
      kept.push(next)
    }
  }

  kept
}

// Puts the loops in order of need. `marks` has the number of shaky marks on each requested move.
pub fn most_needed_first(loops: [Loop], take marks: List<Int>) -> List<Loop> {
  count = marks.size
  var waiting = List.filled_by(loops.size, at => Waiting {
    walk: loops[at],
    requested: Set.of(loops[at].filter(move => move < count)).keys(),
    own_move: own_move(loops, at, count) else panic("the spare loops were dropped"),
  })

  var ordered = List<Loop>()
  while waiting.find_min_by(one => (-one.requested.sum(move => marks[move]), one.own_move))
      is some(at) {
    next = waiting.remove(at)
    for move in next.requested { marks[move] = 0 }
    ordered.push(next.walk)
  }

  ordered
}

// `requested` has each of the loop's requested moves once.
data Waiting { walk: Loop, requested: List<Int>, own_move: Int }
