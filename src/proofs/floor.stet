// Why the searches in floor.stet find just the runs that there are.
part of floor

// Two moves have the same group just when they can share a loop.
pub proof fn partners_agree(
  moves: [Move],
  count: Int,
  a: Int,
  b: Int,
  group_a: Int?,
  group_b: Int?,
) {
  require is_group(moves, count, a, group_a), is_group(moves, count, b, group_b)
  claim if share_loop(moves, moves[a], moves[b]) {
    group_a == group_b and share_loop(moves, moves[a], moves[a])
  }

  claim if group_a is not none and group_a == group_b { share_loop(moves, moves[a], moves[b]) }

  if share_loop(moves, moves[a], moves[b]) { runs.loops_merge(moves, moves[a], moves[b], moves[a]) }
}

// Whether `order` has the nodes that can be reached from this one, each after one that leads to it.
spec fn is_search(edges: [(Int, Int)], from: Int, order: [u32]) -> Bool {
  (any node in order { node == from })
    and (every edge in edges {
      if any node in order { node == edge.0 } {
        any node in order { node == edge.1 }
      }
    })
    and every at, node in order {
      node == from or any earlier in 0..at { edges.has((Int(order[earlier]), Int(node))) }
    }
}

// A search from the end of one move finds the start of another just when a run leads there.
proof fn search_is_exact(floor: Floor, move: Int, order: [u32], other: Int) {
  require 0 <= move < floor.edges.size, 0 <= other < floor.edges.size
  require is_search(floor.edges, floor.edges[move].1, order)
  claim order.has(u32(floor.edges[other].0))
    == leads_to(floor.moves, floor.moves[move].end, floor.moves[other].start)

  (from, to) = (floor.moves[move].end, floor.moves[other].start)
  prove every at, node in order {
    if node == floor.edges[other].0 { leads_to(floor.moves, from, to) }
  } by {
    found_has_run(floor, move, order, at, other)
  }

  prove every run: Run {
    if is_run(floor.moves, run.moves, from, to) { order.has(u32(floor.edges[other].0)) }
  } by {
    run_is_found(floor, move, order, run.moves, other)
  }
}

proof fn found_has_run(floor: Floor, move: Int, order: [u32], at: Int, other: Int) {
  require 0 <= move < floor.edges.size, 0 <= other < floor.edges.size
  require is_search(floor.edges, floor.edges[move].1, order)
  require 0 <= at < order.size, order[at] == floor.edges[other].0
  decreases at
  claim leads_to(floor.moves, floor.moves[move].end, floor.moves[other].start)

  (from, to) = (floor.moves[move].end, floor.moves[other].start)
  runs.run_leads(floor.moves, [], to, to)
  prove every earlier in 0..at {
    every last, edge in floor.edges {
      if edge.0 == order[earlier] and edge.1 == order[at] { leads_to(floor.moves, from, to) }
    }
  } by {
    found_has_run(floor, move, order, earlier, last)
    runs.leads_through(floor.moves, from, floor.moves[last], to)
  }
}

proof fn run_is_found(floor: Floor, move: Int, order: [u32], run: [Move], other: Int) {
  require 0 <= move < floor.edges.size, 0 <= other < floor.edges.size
  require is_search(floor.edges, floor.edges[move].1, order)
  require is_run(floor.moves, run, floor.moves[move].end, floor.moves[other].start)
  decreases run.size
  claim order.has(u32(floor.edges[other].0))

  if run.last() is some(step) and floor.moves.find(step) is some(last) {
    run_is_found(floor, move, order, run[..run.size - 1], last)
  }
}
