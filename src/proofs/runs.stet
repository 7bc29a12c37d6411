// How runs join, turn round and make loops.
part of runs

pub proof fn run_leads(moves: [Move], run: [Move], from: Position, to: Position) {
  require is_run(moves, run, from, to)
  claim leads_to(moves, from, to)
}

pub proof fn runs_join(
  moves: [Move],
  first: [Move],
  second: [Move],
  from: Position,
  middle: Position,
  to: Position,
) {
  require is_run(moves, first, from, middle), is_run(moves, second, middle, to)
  claim is_run(moves, first + second, from, to)
}

pub proof fn leads_through(moves: [Move], from: Position, move: Move, to: Position) {
  require moves.has(move), leads_to(moves, from, move.start), leads_to(moves, move.end, to)
  claim leads_to(moves, from, to)

  prove every first: Run, second: Run {
    if is_run(moves, first.moves, from, move.start) and is_run(moves, second.moves, move.end, to) {
      leads_to(moves, from, to)
    }
  } by {
    runs_join(moves, first.moves + [move], second.moves, from, move.end, to)
  }
}

pub proof fn loops_merge(moves: [Move], a: Move, between: Move, b: Move) {
  require moves.has(between), share_loop(moves, a, between), share_loop(moves, between, b)
  claim share_loop(moves, a, b)

  leads_through(moves, a.end, between, b.start)
}

pub proof fn loop_is_shared(moves: [Move], run: [Move], i: Int, j: Int) {
  require is_loop(moves, run), 0 <= i < run.size, 0 <= j < run.size
  claim share_loop(moves, run[i], run[j])

  loop_leads(moves, run, i, j)
}

proof fn loop_leads(moves: [Move], run: [Move], i: Int, j: Int) {
  require is_loop(moves, run), 0 <= i < run.size, 0 <= j < run.size
  claim leads_to(moves, run[i].end, run[j].start)

  runs_join(moves, run[i + 1..], run[..j], run[i].end, run[0].start, run[j].start)
}

// The rest of a loop is a run from the end of one of its moves to that move's start.
pub proof fn rest_leads_back(moves: [Move], run: [Move], at: Int) {
  require is_loop(moves, run), 0 <= at < run.size
  claim is_run(moves, run[at + 1..] + run[..at], run[at].end, run[at].start)
  claim run[at].beats + length(run[at + 1..] + run[..at]) == length(run)
}

// `others` has each of the moves, danced backward.
pub proof fn leads_back(moves: [Move], others: [Move], from: Position, to: Position) {
  require every move in moves { others.has(backward(move)) }
  claim if leads_to(moves, from, to) { leads_to(others, to, from) }

  prove every run: Run {
    if is_run(moves, run.moves, from, to) { leads_to(others, to, from) }
  } by {
    run_leads(others, run.moves.reversed().map(move => backward(move)), to, from)
  }
}
