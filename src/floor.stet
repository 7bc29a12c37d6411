// Moves as a graph, whose nodes are positions and whose edges are the moves, in their order.
part proofs/floor

import graph
import ./dance { Move, Position, max_moves }
import ./runs { Run, backward, is_run, leads_to, share_loop }

pub type Floor {
  pub readonly moves: ProofOnly<List<Move>>,
  pub readonly position_count: Size,
  pub readonly edges: List<(Int, Int)>,
}
  claim @edges.size == @moves.size <= max_moves, @position_count <= 2 * max_moves
  claim every edge in @edges {
    0 <= edge.0 < @position_count and 0 <= edge.1 < @position_count
  }
  // One edge ends where another starts just when their moves do.
  claim every i in 0..@edges.size {
    every j in 0..@edges.size {
      (@edges[i].1 == @edges[j].0) == (@moves[i].end == @moves[j].start)
    }
  }

pub fn Floor.of(moves: [Move]) -> Floor {
  require moves.size <= max_moves
  claim identical(result.moves, moves)
  claim never panics

  var numbers = Numbers {}, edges = List<(Int, Int)>()
  for done, move in moves {
    invariant edges.size == done and numbers.known.size <= 2 * done
    invariant every i in 0..done {
      numbers.known.get(moves[i].start) == edges[i].0
        and numbers.known.get(moves[i].end) == edges[i].1
    }

    edges.push((numbers.of(move.start), numbers.of(move.end)))
  }

  Floor { moves: proof_only(moves), position_count: numbers.known.size, edges }
}

// Numbers positions in the order that they're first seen.
type Numbers { known: Map<Position, Int> = Map() }
  claim every _, number in @known { 0 <= number < @known.size }
  claim every a, m in @known {
    every b, n in @known { m != n or a == b }
  }

fn Numbers.of(edit self, position: Position) -> Int {
  claim @known.get(position) == result, @known.size <= old @known.size + 1
  claim every other, number in old @known { @known.get(other) == number }

  next = @known.size
  @known.get_or_insert(position, next)
}

// The same floor, with each move danced backward.
fn Floor.reversed(self) -> Floor {
  Floor {
    moves: proof_only(@moves.map(move => backward(move))),
    position_count: @position_count,
    edges: @edges.map(((start, end)) => (end, start)),
  }
}

// A floor that's ready to be searched.
type FloorGraph { floor: Floor, links: graph.Graph }
  claim @links.node_count == @floor.position_count, @links.has_edges_among(@floor.edges)
  claim every edge in @floor.edges { @links.has_edge(edge.0, u32.wrap(edge.1)) }

fn FloorGraph.of(floor: Floor) -> FloorGraph {
  claim identical(result.floor, floor)

  links = graph.Graph.from_edges(floor.position_count, floor.edges)
    else panic("every position has a number")
  FloorGraph { floor, links }
}

// Returns a flag for each position, which is set if a run leads there from the end of this move.
fn FloorGraph.after(self, move: Int) -> List<Bool> {
  require 0 <= move < @floor.edges.size
  claim result.size == @floor.position_count
  claim every i, edge in @floor.edges {
    result[edge.0] == leads_to(@floor.moves, @floor.moves[move].end, @floor.moves[i].start)
  }

  // allow(slow-guard): the list of starts has one item.
  order = @links.reachable([@floor.edges[move].1])
  var is_reached = List.filled(@floor.position_count, false)
  for done, position in order {
    invariant every n in 0..is_reached.size { is_reached[n] == order[..done].has(u32(n)) }

    is_reached[position] = true
  }

  prove every i, edge in @floor.edges {
    order.has(u32(edge.0)) == leads_to(@floor.moves, @floor.moves[move].end, @floor.moves[i].start)
  } by {
    search_is_exact(@floor, move, order, i)
  }

  is_reached
}

pub fn Floor.can_loop(self, move: Int) -> Bool {
  require 0 <= move < @edges.size
  claim result == leads_to(@moves, @moves[move].end, @moves[move].start)

  FloorGraph.of(self).after(move)[@edges[move].0]
}

// For each of the first `count` moves, returns the earliest move that can be in a loop with it,
// which stands for their whole group. A move that can't be in any loop has none.
pub fn Floor.loop_groups(self, count: Size) -> List<Int?> {
  require count <= @edges.size
  claim result.size == count
  claim every i in 0..count { is_group(@moves, count, i, result[i]) }

  (forward, back) = (FloorGraph.of(self), FloorGraph.of(@reversed()))
  var groups: List<Int?> = List.filled(count, none)
  for first in 0..count {
    invariant every i in 0..count { is_group(@moves, first, i, groups[i]) }

    // A group is numbered all at once, so there's nothing to do for a move that has a number.
    prove every i in 0..count {
      if share_loop(@moves, @moves[first], @moves[i]) {
        share_loop(@moves, @moves[first], @moves[first])
          and (groups[i] is none) == (groups[first] is none)
      }
    } by {
      partners_agree(@moves, first, first, i, groups[first], groups[i])
    }

    if groups[first] is not none { continue }
    is_ahead = forward.after(first)
    if not is_ahead[@edges[first].0] { continue }

    is_behind = back.after(first)
    prove every i in 0..count {
      is_behind[@edges[i].1] == leads_to(@moves, @moves[i].end, @moves[first].start)
    } by {
      prove back.floor.edges[i].0 == @edges[i].1
      runs.leads_back(@moves, back.floor.moves, @moves[i].end, @moves[first].start)
      runs.leads_back(back.floor.moves, @moves, @moves[first].start, @moves[i].end)
    }

    for i in 0..count {
      if is_ahead[@edges[i].0] and is_behind[@edges[i].1] { groups[i] = first }
    }
  }

  groups
}

// Whether `group` is the earliest of the first `count` moves that can be in a loop with this move.
pub spec fn is_group(moves: [Move], count: Int, move: Int, group: Int?) -> Bool {
  0 <= move < moves.size and 0 <= count <= moves.size and match group {
    some(first) => 0 <= first < count
      and share_loop(moves, moves[first], moves[move])
      and every i in 0..first { not share_loop(moves, moves[i], moves[move]) }
    none => every i in 0..count { not share_loop(moves, moves[i], moves[move]) }
  }
}
