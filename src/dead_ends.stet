// Finds the holds that a class can enter but never leave. The foot matters: a way out on the left
// foot is no use to a class that arrives on the right, unless they have a move that changes feet.
//
// There are only two feet, so a way into a hold or out of it never needs more than two moves.
part proofs/dead_ends

import ./dance { Move, Position }

spec fn can_enter(moves: [Move], position: Position) -> Bool {
  any first in moves {
    first.start.hold != first.end.hold
      and (first.end == position
        or any second in moves { second.start == first.end and second.end == position })
  }
}

spec fn can_leave(moves: [Move], position: Position) -> Bool {
  any last in moves {
    last.start.hold != last.end.hold
      and (last.start == position
        or any first in moves { first.start == position and first.end == last.start })
  }
}

// `moves` has all that the class can dance.
pub fn find(moves: [Move]) -> List<Position> {
  claim every position: Position {
    result.has(position) == (can_enter(moves, position) and not can_leave(moves, position))
  }

  ways_out = leavable(moves)
  enterable(moves).keys().filter(position => not ways_out.has(position))
}

fn enterable(moves: [Move]) -> Set<Position> {
  claim every position: Position { result.has(position) == can_enter(moves, position) }

  entries = positions_of(moves, move => move.start.hold != move.end.hold, move => move.end)
  entries.union(positions_of(moves, move => entries.has(move.start), move => move.end))
}

fn leavable(moves: [Move]) -> Set<Position> {
  claim every position: Position { result.has(position) == can_leave(moves, position) }

  exits = positions_of(moves, move => move.start.hold != move.end.hold, move => move.start)
  exits.union(positions_of(moves, move => exits.has(move.end), move => move.start))
}

fn positions_of(
  moves: [Move],
  is_wanted: pure fn(Move) -> Bool,
  side: pure fn(Move) -> Position,
) -> Set<Position> {
  claim every position: Position {
    result.has(position) == any move in moves { is_wanted(move) and side(move) == position }
  }

  var positions = Set<Position>()
  for move in moves {
    if is_wanted(move) { _ = positions.add(side(move)) }
  }

  positions
}
