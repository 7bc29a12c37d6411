// What it means for moves to connect. The claims about the drill are in these words, and none of
// this is code that runs.
import ./dance { Move, Position }

// Whether `run` is made of these moves, and can be danced from one position to the other.
pub spec fn is_run(moves: [Move], run: [Move], from: Position, to: Position) -> Bool {
  if run.is_empty() { return from == to }
  run[0].start == from
    and run[run.size - 1].end == to
    and (every i in 1..run.size { run[i].start == run[i - 1].end })
    and every move in run { moves.has(move) }
}

pub spec fn is_loop(moves: [Move], run: [Move]) -> Bool {
  run.is_empty() or is_run(moves, run, run[0].start, run[0].start)
}

// Whether the move leaves the couple just as it found them, in the same position and on the same
// count.
pub spec fn is_turn(move: Move) -> Bool { move.start == move.end and move.beats % 8 == 0 }

// A list of moves, of any length.
pub spec data Run { moves: List<Move> }

// Whether some run of these moves, which may be empty, goes from one position to the other.
pub spec fn leads_to(moves: [Move], from: Position, to: Position) -> Bool {
  opaque
  any run: Run { is_run(moves, run.moves, from, to) }
}

// Whether some loop of these moves has both `a` and `b`, which may be the same move.
pub spec fn share_loop(moves: [Move], a: Move, b: Move) -> Bool {
  leads_to(moves, a.end, b.start) and leads_to(moves, b.end, a.start)
}

// How many of the requested moves have no way back, for a class that can dance these moves.
pub spec fn stuck_count(moves: [Move], requested: [Move]) -> Int {
  requested.count(move => not leads_to(moves, move.end, move.start))
}

pub spec fn length(run: [Move]) -> Int {
  claim result >= 0

  run.sum(move => move.beats)
}

// Whether `run` is a loop of whole phrases that holds this move.
pub spec fn is_drill_of(moves: [Move], run: [Move], move: Move) -> Bool {
  is_loop(moves, run) and run.has(move) and length(run) % 8 == 0
}

// Whether the shortest loop of whole phrases that holds this move has this many.
pub spec fn needs_phrases(moves: [Move], move: Move, phrases: Int) -> Bool {
  opaque
  (any run: Run {
    is_drill_of(moves, run.moves, move) and length(run.moves) == 8 * phrases
  })
    and every run: Run {
      if is_drill_of(moves, run.moves, move) { length(run.moves) >= 8 * phrases }
    }
}

// ## Lemmas

pub proof fn run_leads(moves: [Move], run: [Move], from: Position, to: Position) {
  require is_run(moves, run, from, to)
  claim leads_to(moves, from, to)
}

pub proof fn runs_join(
  moves: [Move],
  first: [Move],
  second: [Move],
  from: Position,
  middle: Position,
  to: Position,
) {
  require is_run(moves, first, from, middle), is_run(moves, second, middle, to)
  claim is_run(moves, first + second, from, to)
}

pub proof fn leads_through(moves: [Move], from: Position, move: Move, to: Position) {
  require moves.has(move), leads_to(moves, from, move.start), leads_to(moves, move.end, to)
  claim leads_to(moves, from, to)

  prove every first: Run, second: Run {
    if is_run(moves, first.moves, from, move.start) and is_run(moves, second.moves, move.end, to) {
      leads_to(moves, from, to)
    }
  } by {
    runs_join(moves, first.moves + [move], second.moves, from, move.end, to)
  }
}

pub proof fn loops_merge(moves: [Move], a: Move, between: Move, b: Move) {
  require moves.has(between), share_loop(moves, a, between), share_loop(moves, between, b)
  claim share_loop(moves, a, b)

  leads_through(moves, a.end, between, b.start)
}

pub proof fn loop_is_shared(moves: [Move], run: [Move], i: Int, j: Int) {
  require is_loop(moves, run), 0 <= i < run.size, 0 <= j < run.size
  claim share_loop(moves, run[i], run[j])

  loop_leads(moves, run, i, j)
}

proof fn loop_leads(moves: [Move], run: [Move], i: Int, j: Int) {
  require is_loop(moves, run), 0 <= i < run.size, 0 <= j < run.size
  claim leads_to(moves, run[i].end, run[j].start)

  runs_join(moves, run[i + 1..], run[..j], run[i].end, run[0].start, run[j].start)
}

// The rest of a loop is a run from the end of one of its moves to that move's start.
pub proof fn rest_leads_back(moves: [Move], run: [Move], at: Int) {
  require is_loop(moves, run), 0 <= at < run.size
  claim is_run(moves, run[at + 1..] + run[..at], run[at].end, run[at].start)
  claim run[at].beats + length(run[at + 1..] + run[..at]) == length(run)
}

pub spec fn backward(move: Move) -> Move { Move { ..move, start: move.end, end: move.start } }

// `others` has each of the moves, danced backward.
pub proof fn leads_back(moves: [Move], others: [Move], from: Position, to: Position) {
  require every move in moves { others.has(backward(move)) }
  claim if leads_to(moves, from, to) { leads_to(others, to, from) }

  prove every run: Run {
    if is_run(moves, run.moves, from, to) { leads_to(others, to, from) }
  } by {
    run_leads(others, run.moves.reversed().map(move => backward(move)), to, from)
  }
}
