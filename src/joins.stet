// Finds the runs of moves that join one requested move to the next, and that make the loop a whole
// number of phrases. Here a move is named by its index in the lesson's danceable moves.
import graph
import ./dance { Move, max_beats, max_moves, phrase_beats }
import ./floor { Floor }
import ./lessons { Lesson }
import ./tours { Distances }

// A run costs its beats, and this much more for each requested move that it repeats. That's more
// than the longest run of familiar moves, so a run only repeats a move when it has to.
pub const repeat_cost = max_moves * phrase_beats * max_beats

// The network has a node for each position and each offset into a phrase, so a search finds the
// cheapest run of each length modulo eight. It has an edge for each move and each offset.
pub type Joiner { beats: List<Int>, floor: Floor, network: graph.Network, costs: List<u32> }

fn node(position: Int, offset: Int) -> Int { position * phrase_beats + offset % phrase_beats }

pub fn Joiner.new(lesson: Lesson) -> Joiner {
  moves = lesson.danceable()
  floor = Floor.of(moves)
  var edges = List<(Int, Int)>(), costs = List<u32>()
  for index, (start, end) in floor.edges {
    beats = moves[index].beats
    cost = if index < lesson.requested.size { beats + repeat_cost } else { beats }
    for offset in 0..phrase_beats {
      edges.push((node(start, offset), node(end, offset + beats)))
      costs.push(u32(cost))
    }
  }

  network = graph.Network.from_edges(floor.position_count * phrase_beats, edges)
    else panic("every position has its nodes")
  Joiner { beats: moves.map(move => Int(move.beats)), floor, network, costs }
}

// The cheapest runs that begin as this move ends, with offsets that count from the move's start.
fn Joiner.runs_after(self, move: Int) -> graph.ShortestPaths {
  // allow(slow-guard): the list of starts has one item.
  @network.shortest_paths([node(@floor.edges[move].1, @beats[move])], @costs)
}

fn Joiner.node_before(self, move: Int, offset: Int) -> Int { node(@floor.edges[move].0, offset) }

// Item n is the cost of the run to this move that arrives n beats into a phrase, if there is one.
fn Joiner.costs_by_offset(self, runs: graph.ShortestPaths, to: Int) -> List<Int?> {
  List.filled_by(phrase_beats, offset => runs.cost(@node_before(to, offset)))
}

// Returns these moves in an order that keeps the runs between them short. They must all be able to
// share a loop.
pub fn Joiner.arrange(self, moves: [Int]) -> List<Int> {
  var costs = List<u32>()
  for from in moves {
    runs = @runs_after(from)
    for to in moves {
      cheapest = @costs_by_offset(runs, to).filter_map(cost => cost).min()
      costs.push(u32(cheapest else panic("moves that share a loop lead to each other")))
    }
  }

  tours.short_tour(Distances { count: moves.size, costs }).map(stop => moves[stop])
}

// Returns the cheapest loop of whole phrases that has these moves in this order. They must all be
// able to share a loop.
pub fn Joiner.join(self, order: [Int]) -> List<Int> {
  legs = List.filled_by(order.size, i => Leg { from: order[i], to: order[(i + 1) % order.size] })
  offsets = cheapest_offsets(legs.map(leg => @costs_by_offset(@runs_after(leg.from), leg.to)))

  var walk = List<Int>()
  for i, leg in legs {
    run = @runs_after(leg.from).path(@node_before(leg.to, offsets[i]))
      else panic("the offset was chosen because it has a run")
    walk.push(leg.from)
    for edge in run.edges { walk.push(Int(edge) / phrase_beats) }
  }

  walk
}

// A requested move, and the run from it to the next one.
data Leg { from: Int, to: Int }

data Choice { cost: Int, offsets: List<Int> }

// Picks an offset for each leg, so that they add up to whole phrases at the least cost.
fn cheapest_offsets(legs: [List<Int?>]) -> List<Int> {
  // The cheapest choice for the legs so far, for each total of their offsets.
  var best = Map.of_pairs([(0, Choice { cost: 0, offsets: [] })])
  for costs in legs {
    var next = Map<Int, Choice>()
    for total, choice in best {
      for offset, leg_cost in costs {
        cost = choice.cost + (leg_cost else continue)
        new_total = (total + offset) % phrase_beats
        if next.get(new_total) is some(rival) and rival.cost <= cost { continue }
        next[new_total] = Choice { cost, offsets: choice.offsets + [offset] }
      }
    }

    best = next
  }

  (best.get(0) else panic("a leg can take in the whole loop seven more times")).offsets
}
