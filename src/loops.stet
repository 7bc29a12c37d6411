// Tidies the loops of a practice. As in joins.stet, a move is named by its index in the lesson's
// danceable moves, so the requested ones come first, in the order that they were recorded.

pub type Loop = List<Int>

// Returns the same loop, beginning at this step.
pub fn rotated(walk: [Int], first: Int) -> Loop {
  require 0 <= first < walk.size

  walk[first..] + walk[..first]
}

// Returns the earliest requested move that's in this loop and in no other.
pub fn own_move(loops: [Loop], at: Int, requested_count: Size) -> Int? {
  require 0 <= at < loops.size

  var is_elsewhere = List.filled(requested_count, false)
  for i, other in loops {
    if i == at { continue }
    for move in other {
      if move < requested_count { is_elsewhere[move] = true }
    }
  }

  loops[at].filter(move => move < requested_count and not is_elsewhere[move]).min()
}

// Drops loops, the last first, until each has a requested move of its own.
pub fn without_spares(take loops: List<Loop>, requested_count: Size) -> List<Loop> {
  for at in reverse 0..loops.size {
    if own_move(loops, at, requested_count) is none { _ = loops.remove(at) }
  }

  loops
}

expect rotated([4, 1, 3], 1) == [1, 3, 4]

// Here 9 is a familiar move, and the last loop can't go along with the one that it repeats.
expect without_spares([[0, 9], [0, 1], [2], [2]], 3) == [[0, 1], [2]]
