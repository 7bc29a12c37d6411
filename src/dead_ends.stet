// Finds the holds that a class can enter but never leave. The foot matters: a way out on the left
// foot is no use to a class that arrives on the right, unless they have a move that changes feet.
//
// There are only two feet, so a way into a hold or out of it never needs more than two moves.
import ./dance { Move, Position }

spec fn can_enter(moves: [Move], position: Position) -> Bool {
  any first in moves {
    first.start.hold != first.end.hold
      and (first.end == position
        or any second in moves { second.start == first.end and second.end == position })
  }
}

spec fn can_leave(moves: [Move], position: Position) -> Bool {
  any last in moves {
    last.start.hold != last.end.hold
      and (last.start == position
        or any first in moves { first.start == position and first.end == last.start })
  }
}

// `moves` has all that the class can dance.
pub fn find(moves: [Move]) -> List<Position> {
  claim every position: Position {
    result.has(position) == (can_enter(moves, position) and not can_leave(moves, position))
  }

  ways_out = leavable(moves)
  enterable(moves).keys().filter(position => not ways_out.has(position))
}

fn enterable(moves: [Move]) -> Set<Position> {
  claim every position: Position { result.has(position) == can_enter(moves, position) }

  entries = positions_of(moves, move => move.start.hold != move.end.hold, move => move.end)
  entries.union(positions_of(moves, move => entries.has(move.start), move => move.end))
}

fn leavable(moves: [Move]) -> Set<Position> {
  claim every position: Position { result.has(position) == can_leave(moves, position) }

  exits = positions_of(moves, move => move.start.hold != move.end.hold, move => move.start)
  exits.union(positions_of(moves, move => exits.has(move.end), move => move.start))
}

fn positions_of(
  moves: [Move],
  is_wanted: pure fn(Move) -> Bool,
  side: pure fn(Move) -> Position,
) -> Set<Position> {
  claim every position: Position {
    result.has(position) == any move in moves { is_wanted(move) and side(move) == position }
  }

  var positions = Set<Position>()
  for move in moves {
    if is_wanted(move) { _ = positions.add(side(move)) }
  }

  positions
}

// However long a class dances from a dead end, it stays in that hold.
pub proof fn no_run_gets_out(moves: [Move], run: [Move]) {
  require run.size > 0, every move in run { moves.has(move) }
  require every i in 1..run.size { run[i].start == run[i - 1].end }
  claim if find(moves).has(run[0].start) {
    every move in run { move.end.hold == run[0].start.hold }
  }

  if not can_leave(moves, run[0].start) { stays_in_hold(moves, run, run.size - 1) }
}

proof fn stays_in_hold(moves: [Move], run: [Move], last: Int) {
  require 0 <= last < run.size, every move in run { moves.has(move) }
  require every i in 1..run.size { run[i].start == run[i - 1].end }
  require not can_leave(moves, run[0].start)
  claim every i in 0..=last { run[i].end.hold == run[0].start.hold }
  claim run[last].end == run[0].start
    or any move in moves { move.start == run[0].start and move.end == run[last].end }

  if last > 0 { stays_in_hold(moves, run, last - 1) }
}

// However long a class takes to get somewhere from another hold, that counts as entering it.
pub proof fn every_run_enters(moves: [Move], run: [Move], last: Int) {
  require 0 <= last < run.size, every move in run { moves.has(move) }
  require every i in 1..run.size { run[i].start == run[i - 1].end }
  claim if run[0].start.hold != run[last].end.hold { can_enter(moves, run[last].end) }

  if last > 0 { every_run_enters(moves, run, last - 1) }
}
