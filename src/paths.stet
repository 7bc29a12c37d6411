// The cheapest paths through a network, with what the drill's proofs need to know of them.
part proofs/paths

import graph

// No edge is free, and all of them together cost no more than a u32 holds.
pub type Network {
  pub readonly node_count: Size,
  pub readonly edges: ProofOnly<List<(Int, Int)>>,
  links: graph.Network,
  pub readonly costs: List<u32>,
}
  claim @links.graph.node_count == @node_count, @links.edge_count == @costs.size
  claim are_weighted(@node_count, @edges, @costs)
  claim @links.has_only_edges(@edges, false)
  claim every i, edge in @edges { @links.has_numbered_edge(edge.0, edge.1, i) }

pub spec fn are_weighted(node_count: Int, edges: [(Int, Int)], costs: [u32]) -> Bool {
  costs.size == edges.size
    and costs.sum() <= u32.max_value()
    and (every cost in costs { cost > 0 })
    and every edge in edges { 0 <= edge.0 < node_count and 0 <= edge.1 < node_count }
}

pub fn Network.new(node_count: graph.Count, edges: [(Int, Int)], take costs: List<u32>) -> Network {
  proved require are_weighted(node_count, edges, costs), edges.size <= 1 << 30
  claim result.node_count == node_count, identical(result.edges, edges), result.costs == old costs

  links = graph.Network.from_edges(node_count, edges) else panic("each edge joins two nodes")
  Network { node_count, edges: proof_only(edges), links, costs }
}

// The cheapest path from one node to each that it leads to.
pub type Paths {
  pub readonly from: Int,
  pub readonly network: ProofOnly<Network>,
  found: graph.ShortestPaths,
}
  claim @found.cost_spec(@from) == 0
  claim every node in 0..@network.node_count {
    if @found.has_path(node) {
      0 <= @found.cost_spec(node) <= u32.max_value()
        and (node == @from or @network.links.has_valid_last_edge(@found, node, @network.costs))
    }
  }

pub spec fn Paths.reach(self, node: Int) -> Bool { @found.has_path(node) }

pub spec fn Paths.cost_to(self, node: Int) -> Int { @found.cost_spec(node) }

pub fn Network.paths_from(self, from: Int) -> Paths {
  require 0 <= from < @node_count
  claim result.from == from, identical(result.network, self)
  claim result.reach(from),
    every edge in @edges {
      if result.reach(edge.0) { result.reach(edge.1) }
    }

  // No edge is a shortcut.
  claim result.cost_to(from) == 0,
    every i, edge in @edges {
      if result.reach(edge.0) { result.cost_to(edge.1) <= result.cost_to(edge.0) + @costs[i] }
    }

  // allow(slow-guard): the list of starts has one item.
  found = @links.shortest_paths([from], @costs)

  prove every node in 0..@node_count {
    if found.has_path(node) { 0 <= found.cost_spec(node) <= u32.max_value() }
  } by {
    cost_is_bounded(@node_count, @edges, @costs, found, from, node)
  }

  Paths { from, network: proof_only(self), found }
}

pub fn Paths.cost(self, to: Int) -> u32? {
  proved require 0 <= to < @network.node_count
  claim (result is not none) == @reach(to)

  @found.cost(to).map(cost => u32(cost))
}

// Whether the edges with these numbers lead in turn from one node to the other.
pub spec fn is_path(edges: [(Int, Int)], path: [Int], from: Int, to: Int) -> Bool {
  if path.is_empty() { return from == to }
  (every edge in path { 0 <= edge < edges.size })
    and edges[path[0]].0 == from
    and edges[path[path.size - 1]].1 == to
    and every i in 1..path.size { edges[path[i]].0 == edges[path[i - 1]].1 }
}

pub spec fn cost_of(costs: [u32], path: [Int]) -> Int {
  path.sum(edge => if 0 <= edge < costs.size { Int(costs[edge]) } else { 0 })
}

// Returns the numbers of the edges on the cheapest path to this node.
pub fn Paths.edges_to(self, to: Int) -> List<Int> {
  proved require 0 <= to < @network.node_count, @reach(to)
  claim is_path(@network.edges, result, @from, to), result.size <= u32.max_value()
  claim cost_of(@network.costs, result) == @cost_to(to)
  claim never panics
  claim terminates

  var backward = List<Int>(), node = to
  while node != @from {
    invariant 0 <= node < @network.node_count and @reach(node)
    invariant backward.size + @found.cost_spec(node) <= u32.max_value()
    invariant is_path(@network.edges, backward.reversed(), node, to)
    invariant cost_of(@network.costs, backward.reversed()) + @cost_to(node) == @cost_to(to)
    decreases @found.cost_spec(node)

    (previous, edge) = @found.last_step(node) else panic("a path has a last edge")
    spec rest = backward.reversed()
    backward.push(Int(edge))
    prove backward.reversed() == [Int(edge)] + rest
    node = Int(previous)
  }

  backward.reversed()
}
