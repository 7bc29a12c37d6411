// What it means for moves to connect. The claims about the drill are in these words, and none of
// this is code that runs.
part proofs/runs

import ./dance { Move, Position }

// Whether `run` is made of these moves, and can be danced from one position to the other.
pub spec fn is_run(moves: [Move], run: [Move], from: Position, to: Position) -> Bool {
  if run.is_empty() { return from == to }
  run[0].start == from
    and run[run.size - 1].end == to
    and (every i in 1..run.size { run[i].start == run[i - 1].end })
    and every move in run { moves.has(move) }
}

pub spec fn is_loop(moves: [Move], run: [Move]) -> Bool {
  run.is_empty() or is_run(moves, run, run[0].start, run[0].start)
}

// Whether the move leaves the couple just as it found them, in the same position and on the same
// count.
pub spec fn is_turn(move: Move) -> Bool { move.start == move.end and move.beats % 8 == 0 }

pub spec fn backward(move: Move) -> Move { Move { ..move, start: move.end, end: move.start } }

// A list of moves, of any length.
pub spec data Run { moves: List<Move> }

// Whether some run of these moves, which may be empty, goes from one position to the other.
pub spec fn leads_to(moves: [Move], from: Position, to: Position) -> Bool {
  opaque
  any run: Run { is_run(moves, run.moves, from, to) }
}

// Whether some loop of these moves has both `a` and `b`, which may be the same move.
pub spec fn share_loop(moves: [Move], a: Move, b: Move) -> Bool {
  leads_to(moves, a.end, b.start) and leads_to(moves, b.end, a.start)
}

// How many of the requested moves have no way back, for a class that can dance these moves.
pub spec fn stuck_count(moves: [Move], requested: [Move]) -> Int {
  requested.count(move => not leads_to(moves, move.end, move.start))
}

pub spec fn length(run: [Move]) -> Int {
  claim result >= 0

  run.sum(move => move.beats)
}

// Whether `run` is a loop of whole phrases that holds this move.
pub spec fn is_drill_of(moves: [Move], run: [Move], move: Move) -> Bool {
  is_loop(moves, run) and run.has(move) and length(run) % 8 == 0
}

// Whether the shortest loop of whole phrases that holds this move has this many.
pub spec fn needs_phrases(moves: [Move], move: Move, phrases: Int) -> Bool {
  opaque
  (any run: Run {
    is_drill_of(moves, run.moves, move) and length(run.moves) == 8 * phrases
  })
    and every run: Run {
      if is_drill_of(moves, run.moves, move) { length(run.moves) >= 8 * phrases }
    }
}
