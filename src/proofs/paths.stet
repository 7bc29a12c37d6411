// Why no cheapest path costs more than all of the edges together.
part of paths

spec fn has_last_edge(
  edges: [(Int, Int)],
  costs: [u32],
  found: graph.ShortestPaths,
  node: Int,
) -> Bool {
  costs.size == edges.size and any i, edge in edges {
    edge.1 == node
      and found.has_path(edge.0)
      and found.cost_spec(node) == found.cost_spec(edge.0) + costs[i]
  }
}

// The total cost of the first `count` edges, leaving out any whose end costs more than `limit`.
spec fn cost_within(
  edges: [(Int, Int)],
  costs: [u32],
  found: graph.ShortestPaths,
  count: Int,
  limit: Int,
) -> Int {
  require 0 <= count <= edges.size, costs.size == edges.size
  claim 0 <= result <= costs[..count].sum()

  if count == 0 { return 0 }
  cost_within(edges, costs, found, count - 1, limit)
    + if found.cost_spec(edges[count - 1].1) <= limit { Int(costs[count - 1]) } else { 0 }
}

proof fn more_is_within(
  edges: [(Int, Int)],
  costs: [u32],
  found: graph.ShortestPaths,
  count: Int,
  low: Int,
  last: Int,
) {
  require 0 <= count <= edges.size, costs.size == edges.size, 0 <= last < edges.size
  require low < found.cost_spec(edges[last].1)
  claim cost_within(edges, costs, found, count, low)
      + (if last < count { Int(costs[last]) } else { 0 })
    <= cost_within(edges, costs, found, count, found.cost_spec(edges[last].1))

  if count > 0 { more_is_within(edges, costs, found, count - 1, low, last) }
}

// Costs rise along a path, so each of its edges adds to `cost_within`.
proof fn cost_is_bounded(
  node_count: Int,
  edges: [(Int, Int)],
  costs: [u32],
  found: graph.ShortestPaths,
  from: Int,
  node: Int,
) {
  require are_weighted(node_count, edges, costs), found.cost_spec(from) == 0
  require every other in 0..node_count {
    if found.has_path(other) { other == from or has_last_edge(edges, costs, found, other) }
  }

  require 0 <= node < node_count, found.has_path(node)
  decreases cost_within(edges, costs, found, edges.size, found.cost_spec(node))
  claim 0
    <= found.cost_spec(node)
    <= cost_within(edges, costs, found, edges.size, found.cost_spec(node))

  cost = found.cost_spec(node)
  prove every last, edge in edges {
    if edge.1 == node and found.has_path(edge.0) and cost == found.cost_spec(edge.0) + costs[last] {
      0 <= cost <= cost_within(edges, costs, found, edges.size, cost)
    }
  } by {
    more_is_within(edges, costs, found, edges.size, found.cost_spec(edge.0), last)
    cost_is_bounded(node_count, edges, costs, found, from, edge.0)
  }
}
