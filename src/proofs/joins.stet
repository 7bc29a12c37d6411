// Why the search finds every run, and why some choice of runs always fills the last phrase.
part of joins

// Whether these are the network's first edges, with their costs.
spec fn are_edges(floor: Floor, edges: [(Int, Int)], costs: [u32]) -> Bool {
  costs.size == edges.size
    and costs.sum() <= costs.size * (repeat_cost + max_beats)
    and (every cost in costs { cost > 0 })
    and every i, edge in edges { is_edge(floor, i / 8, i % 8, edge) }
}

// ## Every run is found

spec fn is_search_after(joiner: Joiner, move: Int, found: Paths) -> Bool {
  0 <= move < joiner.beats.size
    and identical(found.network, joiner.network)
    and found.from == joiner.floor.edges[move].1 * 8 + joiner.beats[move] % 8
    and found.reach(found.from)
    and every edge in joiner.network.edges {
      if found.reach(edge.0) { found.reach(edge.1) }
    }
}

proof fn run_is_reached(joiner: Joiner, from: Int, found: Paths, run: [Move], to: Int) {
  spec moves = joiner.floor.moves

  require is_search_after(joiner, from, found), 0 <= to < moves.size
  require is_run(moves, run, moves[from].end, moves[to].start)
  decreases run.size

  claim found.reach(joiner.floor.edges[to].0 * 8 + (moves[from].beats + length(run)) % 8)

  if run.last() is some(step) and moves.find(step) is some(last) {
    earlier = run[..run.size - 1]
    run_is_reached(joiner, from, found, earlier, last)
    offset = (moves[from].beats + length(earlier)) % 8
    prove is_edge(joiner.floor, last, offset, joiner.network.edges[last * 8 + offset])
  }
}

proof fn some_offset_is_reached(joiner: Joiner, from: Int, found: Paths, to: Int) {
  spec moves = joiner.floor.moves

  require is_search_after(joiner, from, found), 0 <= to < moves.size
  require leads_to(moves, moves[from].end, moves[to].start)

  claim any offset in 0..8 { found.reach(joiner.floor.edges[to].0 * 8 + offset) }

  prove every run: Run {
    if is_run(moves, run.moves, moves[from].end, moves[to].start) {
      any offset in 0..8 { found.reach(joiner.floor.edges[to].0 * 8 + offset) }
    }
  } by {
    run_is_reached(joiner, from, found, run.moves, to)
  }
}

// Whether there's a cost for the offset of each run from one move to the other.
spec fn has_each_offset(moves: [Move], from: Int, to: Int, costs: [u32?]) -> Bool {
  opaque
  0 <= from < moves.size and 0 <= to < moves.size and costs.size == 8 and every run: Run {
    if is_run(moves, run.moves, moves[from].end, moves[to].start) {
      costs[(moves[from].beats + length(run.moves)) % 8] is not none
    }
  }
}

proof fn each_offset_is_reached(joiner: Joiner, from: Int, found: Paths, to: Int, costs: [u32?]) {
  spec moves = joiner.floor.moves

  require is_search_after(joiner, from, found), 0 <= to < moves.size, costs.size == 8
  require every offset in 0..8 {
    (costs[offset] is not none) == found.reach(joiner.floor.edges[to].0 * 8 + offset)
  }

  claim has_each_offset(moves, from, to, costs)

  prove every run: Run {
    if is_run(moves, run.moves, moves[from].end, moves[to].start) {
      costs[(moves[from].beats + length(run.moves)) % 8] is not none
    }
  } by {
    run_is_reached(joiner, from, found, run.moves, to)
  }
}

// ## The last phrase can be filled

// Whether the first `count` legs have offsets that add up to this, modulo eight.
spec fn can_total(legs: [List<u32?>], count: Int, total: Int) -> Bool {
  require 0 <= count <= legs.size
  decreases count

  if count == 0 { return total == 0 }
  any earlier in 0..8 {
    can_total(legs, count - 1, earlier) and any offset, cost in legs[count - 1] {
      cost is not none and (earlier + offset) % 8 == total
    }
  }
}

spec fn are_choices(legs: [List<u32?>], count: Int, choices: Map<Int, Choice>) -> Bool {
  every total, choice in choices {
    0 <= total < 8
      and 0 <= choice.cost <= count * u32.max_value()
      and choice.offsets.size == count
      and is_choice(legs, choice.offsets, total)
  }
}

spec fn are_legs(moves: [Move], order: [Int], legs: [List<u32?>]) -> Bool {
  can_join(moves, order)
    and legs.size == order.size
    and every i, from in order { has_each_offset(moves, from, following(order, i), legs[i]) }
}

proof fn phrases_can_be_filled(moves: [Move], order: [Int], legs: [List<u32?>]) {
  require are_legs(moves, order, legs)
  claim can_total(legs, legs.size, 0)

  if order.size > 0 { rest_can_be_filled(moves, order, legs, 0, []) }
}

// Any runs will do for all but the last leg. That one goes round the whole loop seven more times.
proof fn rest_can_be_filled(
  moves: [Move],
  order: [Int],
  legs: [List<u32?>],
  done: Int,
  so_far: [Move],
) {
  require are_legs(moves, order, legs), 0 <= done < order.size
  require is_run(moves, so_far, moves[order[0]].start, moves[order[done]].start)
  require can_total(legs, done, length(so_far) % 8)
  decreases order.size - done
  claim can_total(legs, legs.size, 0)

  (home, move, next) =
    (moves[order[0]].start, moves[order[done]], moves[following(order, done)].start)
  prove leads_to(moves, move.end, next)
  prove every run: Run {
    if is_run(moves, run.moves, move.end, next) { can_total(legs, legs.size, 0) }
  } by {
    further = so_far + [move] + run.moves

    // This leg carries the run from home on to the next requested move.
    runs.runs_join(moves, so_far + [move], run.moves, home, move.end, next)
    prove length(further) == length(so_far) + move.beats + length(run.moves)
    if done + 1 < order.size {
      leg_adds_its_run(moves, order, legs, done, length(so_far), run.moves)
      rest_can_be_filled(moves, order, legs, done + 1, further)
    } else {
      laps_add_up(moves, run.moves, move.end, further, home, 7)

      // That makes eight laps in all, which is a whole number of phrases.
      leg_adds_its_run(moves, order, legs, done, length(so_far), with_laps(run.moves, further, 7))
    }
  }
}

proof fn leg_adds_its_run(
  moves: [Move],
  order: [Int],
  legs: [List<u32?>],
  done: Int,
  beats: Int,
  run: [Move],
) {
  require are_legs(moves, order, legs),
    0 <= done < order.size,
    beats >= 0,
    can_total(legs, done, beats % 8)
  require is_run(moves, run, moves[order[done]].end, moves[following(order, done)].start)
  claim can_total(legs, done + 1, (beats + moves[order[done]].beats + length(run)) % 8)
}

spec fn with_laps(run: [Move], lap: [Move], count: Int) -> [Move] {
  if count <= 0 { run } else { with_laps(run, lap, count - 1) + lap }
}

proof fn laps_add_up(
  moves: [Move],
  run: [Move],
  from: Position,
  lap: [Move],
  home: Position,
  count: Int,
) {
  require is_run(moves, run, from, home), is_run(moves, lap, home, home), count >= 0
  claim is_run(moves, with_laps(run, lap, count), from, home)
  claim length(with_laps(run, lap, count)) == length(run) + count * length(lap)

  if count > 0 { laps_add_up(moves, run, from, lap, home, count - 1) }
}

proof fn walks_join(
  moves: [Move],
  first: [Int],
  second: [Int],
  from: Position,
  middle: Position,
  to: Position,
) {
  require is_walk(moves, first, from, middle), is_walk(moves, second, middle, to)
  claim is_walk(moves, first + second, from, to)
  claim beats_of(moves, first + second) == beats_of(moves, first) + beats_of(moves, second)
}

// ## The cheapest loop is the shortest

// Whether each of the network's first edges costs just its move's beats.
spec fn are_beats(floor: Floor, costs: [u32]) -> Bool {
  every i, cost in costs {
    i / 8 < floor.moves.size and cost == floor.moves[i / 8].beats
  }
}

spec fn has_no_shortcut(network: Network, found: Paths) -> Bool {
  opaque
  found.cost_to(found.from) == 0 and every i, edge in network.edges {
    if found.reach(edge.0) {
      found.cost_to(edge.1) <= found.cost_to(edge.0) + network.costs[i]
    }
  }
}

// A loop that's danced eight times lasts a whole number of phrases.
proof fn way_back_fills_phrases(joiner: Joiner, move: Int, found: Paths) {
  spec moves = joiner.floor.moves

  require is_search_after(joiner, move, found)

  claim if leads_to(moves, moves[move].end, moves[move].start) {
    found.reach(joiner.floor.edges[move].0 * 8)
  }

  (home, end) = (moves[move].start, moves[move].end)
  prove every run: Run {
    if is_run(moves, run.moves, end, home) { found.reach(joiner.floor.edges[move].0 * 8) }
  } by {
    lap = [moves[move]] + run.moves
    laps_add_up(moves, run.moves, end, lap, home, 7)
    run_is_reached(joiner, move, found, with_laps(run.moves, lap, 7), move)
  }
}

proof fn run_costs_no_less(joiner: Joiner, from: Int, found: Paths, run: [Move], to: Int) {
  spec moves = joiner.floor.moves

  require joiner.aim is :fewest_beats, has_no_shortcut(joiner.network, found)
  require is_search_after(joiner, from, found), 0 <= to < moves.size
  require is_run(moves, run, moves[from].end, moves[to].start)
  decreases run.size

  claim found.cost_to(joiner.floor.edges[to].0 * 8 + (moves[from].beats + length(run)) % 8)
    <= length(run)

  if run.last() is some(step) and moves.find(step) is some(last) {
    earlier = run[..run.size - 1]
    run_costs_no_less(joiner, from, found, earlier, last)
    offset = (moves[from].beats + length(earlier)) % 8
    prove is_edge(joiner.floor, last, offset, joiner.network.edges[last * 8 + offset])
  }
}

spec fn moves_of(moves: [Move], walk: [Int]) -> [Move] {
  require every i in walk { 0 <= i < moves.size }

  walk.map(i => moves[i])
}

proof fn walk_is_drill(moves: [Move], walk: [Int], move: Int) {
  require is_whole_loop(moves, walk), walk.has(move)
  claim runs.is_drill_of(moves, moves_of(moves, walk), moves[move])
  claim length(moves_of(moves, walk)) == beats_of(moves, walk)
}

// Any loop that holds the move can begin with it, and the rest is then a run that the search tried.
proof fn cheapest_is_shortest(joiner: Joiner, move: Int, found: Paths, walk: [Int]) {
  spec moves = joiner.floor.moves

  require joiner.aim is :fewest_beats, has_no_shortcut(joiner.network, found)
  require is_search_after(joiner, move, found), is_whole_loop(moves, walk), walk[0] == move
  require beats_of(moves, walk) == moves[move].beats + found.cost_to(joiner.floor.edges[move].0 * 8)

  claim leads_to(moves, moves[move].end, moves[move].start)
  claim needs_phrases(moves, moves[move], beats_of(moves, walk) / 8)

  walk_is_drill(moves, walk, move)
  runs.loop_is_shared(moves, moves_of(moves, walk), 0, 0)
  prove every run: Run {
    if runs.is_drill_of(moves, run.moves, moves[move]) {
      length(run.moves) >= beats_of(moves, walk)
    }
  } by {
    if run.moves.find(moves[move]) is some(at) {
      runs.rest_leads_back(moves, run.moves, at)
      run_costs_no_less(joiner, move, found, run.moves[at + 1..] + run.moves[..at], move)
    }
  }
}
