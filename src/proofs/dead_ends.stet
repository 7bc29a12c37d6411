// Why looking two moves ahead is enough to tell a dead end.
part of dead_ends

// However long a class dances from a dead end, it stays in that hold.
pub proof fn no_run_gets_out(moves: [Move], run: [Move]) {
  require run.size > 0, every move in run { moves.has(move) }
  require every i in 1..run.size { run[i].start == run[i - 1].end }
  claim if find(moves).has(run[0].start) {
    every move in run { move.end.hold == run[0].start.hold }
  }

  if not can_leave(moves, run[0].start) { stays_in_hold(moves, run, run.size - 1) }
}

proof fn stays_in_hold(moves: [Move], run: [Move], last: Int) {
  require 0 <= last < run.size, every move in run { moves.has(move) }
  require every i in 1..run.size { run[i].start == run[i - 1].end }
  require not can_leave(moves, run[0].start)
  claim every i in 0..=last { run[i].end.hold == run[0].start.hold }
  claim run[last].end == run[0].start
    or any move in moves { move.start == run[0].start and move.end == run[last].end }

  if last > 0 { stays_in_hold(moves, run, last - 1) }
}

// However long a class takes to get somewhere from another hold, that counts as entering it.
pub proof fn every_run_enters(moves: [Move], run: [Move], last: Int) {
  require 0 <= last < run.size, every move in run { moves.has(move) }
  require every i in 1..run.size { run[i].start == run[i - 1].end }
  claim if run[0].start.hold != run[last].end.hold { can_enter(moves, run[last].end) }

  if last > 0 { every_run_enters(moves, run, last - 1) }
}
