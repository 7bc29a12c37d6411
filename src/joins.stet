// Finds the runs of moves that join one requested move to the next, and that make the loop a whole
// number of phrases. Here a move is named by its index in the lesson's danceable moves.
part proofs/joins

import ./dance { Move, Position, max_beats, max_moves, phrase_beats }
import ./floor { Floor }
import ./lessons { Lesson }
import ./packing { Stops }
import ./paths { Network, Paths, cost_of }
import ./runs { Run, is_run, leads_to, length, needs_phrases }
import ./tours { Distances }

// Moves in the order that they're danced. A loop is a walk that ends where it starts.
pub type Walk = List<Int>

pub type Aim = fewest_repeats | fewest_beats

// A run costs its beats. If the aim is the fewest repeats, it costs this much more for each
// requested move in it. That's more than the longest run of familiar moves, so a run then only
// repeats a move when it has to.
pub const repeat_cost = max_moves * phrase_beats * max_beats

// The network has a node for each position and each offset into a phrase, so a search finds the
// cheapest run of each length modulo eight. It has an edge for each move and each offset.
pub type Joiner {
  pub readonly aim: Aim,
  pub readonly beats: List<Int>,
  pub readonly floor: Floor,
  network: Network,
}
  claim @beats.size == @floor.moves.size, every i, move in @floor.moves { @beats[i] == move.beats }
  claim @network.node_count == @floor.position_count * phrase_beats
  claim @network.edges.size == @beats.size * phrase_beats
  claim every i, edge in @network.edges {
    is_edge(@floor, i / phrase_beats, i % phrase_beats, edge)
  }
  claim if @aim is :fewest_beats { are_beats(@floor, @network.costs) }

fn node(position: Int, offset: Int) -> Int { position * phrase_beats + offset % phrase_beats }

spec fn is_edge(floor: Floor, move: Int, offset: Int, edge: (Int, Int)) -> Bool {
  0 <= move < floor.edges.size
    and edge.0 == floor.edges[move].0 * 8 + offset
    and edge.1 == floor.edges[move].1 * 8 + (offset + floor.moves[move].beats) % 8
}

pub fn Joiner.new(lesson: Lesson, aim: Aim) -> Joiner {
  require lesson.to_drill.size + lesson.familiar.size <= max_moves
  claim identical(result.floor.moves, lesson.to_drill + lesson.familiar), result.aim == aim
  claim never panics

  moves = lesson.danceable()
  floor = Floor.of(moves)
  var edges = List<(Int, Int)>(), costs = List<u32>()
  for index, (start, end) in floor.edges {
    invariant edges.size == index * phrase_beats and are_edges(floor, edges, costs)
    invariant if aim is :fewest_beats { are_beats(floor, costs) }

    beats = moves[index].beats
    cost = if aim is :fewest_repeats and index < lesson.to_drill.size {
      beats + repeat_cost
    } else {
      beats
    }

    for offset in 0..phrase_beats {
      edges.push((node(start, offset), node(end, offset + beats)))
      costs.push(u32(cost))
    }
  }

  network = Network(floor.position_count * phrase_beats, edges, costs)
  Joiner { aim, beats: moves.map(move => Int(move.beats)), floor, network }
}

// The cheapest runs that begin as this move ends, with offsets that count from the move's start.
fn Joiner.runs_after(self, move: Int) -> Paths {
  proved require 0 <= move < @beats.size
  claim is_search_after(self, move, result), has_no_shortcut(@network, result)

  @network.paths_from(node(@floor.edges[move].1, @beats[move]))
}

fn Joiner.node_before(self, move: Int, offset: Int) -> Int { node(@floor.edges[move].0, offset) }

// Item n is the cost of the run to this move that arrives n beats into a phrase, if there is one.
fn Joiner.costs_by_offset(self, runs: Paths, to: Int) -> List<u32?> {
  proved require 0 <= to < @beats.size, identical(runs.network, @network)
  claim result.size == 8,
    every offset in 0..8 {
      (result[offset] is not none) == runs.reach(@floor.edges[to].0 * 8 + offset)
    }

  List.filled_by(phrase_beats, offset => runs.cost(@node_before(to, offset)))
}

// Whether these moves can all be in one loop.
pub spec fn can_join(moves: [Move], wanted: [Int]) -> Bool {
  wanted.size <= max_moves and (every i in wanted { 0 <= i < moves.size }) and every a in wanted {
    every b in wanted { leads_to(moves, moves[a].end, moves[b].start) }
  }
}

// Returns these moves in an order that keeps the runs between them short.
pub fn Joiner.arrange(self, moves: [Int]) -> List<Int> {
  proved require can_join(@floor.moves, moves)
  claim result.size == moves.size, result.first() == moves.first()
  claim every move in result { moves.has(move) }
  claim every move in moves { result.has(move) }
  claim never panics
  claim terminates

  var costs = List<u32>()
  for row, from in moves {
    invariant costs.size == row * moves.size

    runs = @runs_after(from)
    for to in moves {
      proof some_offset_is_reached(self, from, runs, to)
      cheapest = @costs_by_offset(runs, to).filter_map(cost => cost).min()
      costs.push(cheapest else panic("moves that share a loop lead to each other"))
    }
  }

  tours.short_tour(Distances { count: moves.size, costs }).map(stop => moves[stop])
}

// Shares these moves among a few loops that fit the limit, and returns each loop's moves in order.
// A move that no such loop could hold is in none.
pub fn Joiner.pack(self, moves: [Int], beat_limit: Int) -> List<List<Int>> {
  proved require @aim is :fewest_beats, can_join(@floor.moves, moves)
  claim every order in result { can_join(@floor.moves, order) }

  var legs = List<packing.Lengths>()
  for from in moves {
    runs = @runs_after(from)
    for to in moves {
      var lengths: packing.Lengths = [packing.no_way; 8]
      for offset, cost in @costs_by_offset(runs, to) {
        if cost is some(run) { lengths[offset] = i32(@beats[from] + run) }
      }

      legs.push(lengths)
    }
  }

  packing.pack(Stops { count: moves.size, legs }, beat_limit)
    .map(order => order.map(stop => moves[stop]))
}

// Whether each of these moves starts where the last one ended, from one position to the other.
pub spec fn is_walk(moves: [Move], walk: [Int], from: Position, to: Position) -> Bool {
  if walk.is_empty() { return from == to }
  (every i in walk { 0 <= i < moves.size })
    and moves[walk[0]].start == from
    and moves[walk[walk.size - 1]].end == to
    and every i in 1..walk.size { moves[walk[i]].start == moves[walk[i - 1]].end }
}

pub spec fn beats_of(moves: [Move], walk: [Int]) -> Int {
  claim result >= 0

  walk.sum(i => if 0 <= i < moves.size { Int(moves[i].beats) } else { 0 })
}

pub fn Joiner.length(self, walk: [Int]) -> Int {
  proved require every move in walk { 0 <= move < @floor.moves.size }
  claim result == beats_of(@floor.moves, walk)

  walk.sum(move => @beats[move])
}

// Whether these moves close, and last a whole number of phrases.
pub spec fn is_whole_loop(moves: [Move], walk: [Int]) -> Bool {
  walk.size > 0
    and 0 <= walk[0] < moves.size
    and is_walk(moves, walk, moves[walk[0]].start, moves[walk[0]].start)
    and beats_of(moves, walk) % 8 == 0
}

// Returns the cheapest loop of whole phrases that has these moves in this order.
pub fn Joiner.join(self, order: [Int]) -> Walk {
  spec moves = @floor.moves
  proved require can_join(moves, order)
  claim result.first() == order.first(), every move in order { result.has(move) }
  claim if order.size > 0 {
    is_walk(moves, result, moves[order[0]].start, moves[order[0]].start)
  }

  claim beats_of(moves, result) % 8 == 0
  claim never panics
  claim terminates

  if order.is_empty() { return [] }

  var costs = List<List<u32?>>()
  for i, from in order {
    invariant costs.size == i
    invariant every j in 0..i {
      costs[j].size == 8 and has_each_offset(moves, order[j], following(order, j), costs[j])
    }

    invariant every j in 0..i {
      every offset in 0..8 {
        (costs[j][offset] is not none)
          == @runs_after(order[j]).reach(@floor.edges[following(order, j)].0 * 8 + offset)
      }
    }

    runs = @runs_after(from)
    costs.push(@costs_by_offset(runs, following(order, i)))
    proof each_offset_is_reached(self, from, runs, following(order, i), costs[i])
  }

  proof phrases_can_be_filled(moves, order, costs)
  offsets = cheapest_offsets(costs)

  spec home = moves[order[0]].start
  var walk: Walk = []
  for i, from in order {
    invariant is_walk(moves, walk, home, if i < order.size { moves[order[i]].start } else { home })
    invariant beats_of(moves, walk) % 8 == offsets[..i].sum() % 8, walk.size <= i << 32
    invariant (every move in order[..i] { walk.has(move) }) and walk.first() == order[..i].first()

    leg = @leg(from, @runs_after(from), following(order, i), offsets[i])
    proof walks_join(moves, walk, leg, home, moves[from].start, moves[following(order, i)].start)
    walk.append(leg)
  }

  walk
}

// Returns the shortest loop of whole phrases that begins with this move, if it has a way back.
pub fn Joiner.shortest_loop(self, move: Int) -> Walk? {
  spec moves = @floor.moves
  proved require @aim is :fewest_beats, 0 <= move < moves.size
  claim (result is none) == not leads_to(moves, moves[move].end, moves[move].start)
  claim if result is some(walk) {
    is_whole_loop(moves, walk)
      and walk[0] == move
      and needs_phrases(moves, moves[move], beats_of(moves, walk) / 8)
  }

  runs = @runs_after(move)
  proof way_back_fills_phrases(self, move, runs)
  if runs.cost(@node_before(move, 0)) is none { return none }

  walk = @leg(move, runs, move, 0)
  proof cheapest_is_shortest(self, move, runs, walk)
  walk
}

fn following(order: [Int], i: Int) -> Int {
  require 0 <= i < order.size

  if i + 1 < order.size { order[i + 1] } else { order[0] }
}

// Returns the move `from`, and then the cheapest run that arrives at `to` with this offset.
fn Joiner.leg(self, from: Int, runs: Paths, to: Int, offset: Int) -> Walk {
  spec moves = @floor.moves
  proved require is_search_after(self, from, runs), 0 <= to < moves.size, 0 <= offset < 8
  proved require runs.reach(@floor.edges[to].0 * 8 + offset)
  claim 0 < result.size <= 1 << 32, result[0] == from
  claim is_walk(moves, result, moves[from].start, moves[to].start),
    beats_of(moves, result) % 8 == offset
  claim if @aim is :fewest_beats {
    beats_of(moves, result) == moves[from].beats + runs.cost_to(@floor.edges[to].0 * 8 + offset)
  }

  path = runs.edges_to(@node_before(to, offset))
  var walk: Walk = [from]
  for done, edge in path {
    invariant walk.size == done + 1 and walk[0] == from and 0 <= walk[done] < moves.size
    invariant is_walk(moves, walk, moves[from].start, moves[walk[done]].end)
    invariant @floor.edges[walk[done]].1 * 8 + beats_of(moves, walk) % 8
      == if done == 0 { runs.from } else { @network.edges[path[done - 1]].1 }
    invariant if @aim is :fewest_beats {
      beats_of(moves, walk) == moves[from].beats + cost_of(@network.costs, path[..done])
    }

    prove is_edge(@floor, edge / 8, edge % 8, @network.edges[edge])
    prove @floor.edges[walk[done]].1 == @floor.edges[edge / 8].0
      and beats_of(moves, walk) % 8 == edge % 8
    proof walks_join(
      moves,
      walk,
      [edge / 8],
      moves[from].start,
      moves[edge / 8].start,
      moves[edge / 8].end,
    )
    walk.push(edge / phrase_beats)
  }

  walk
}

data Choice { cost: Int, offsets: List<Int> }

// Whether each of the first legs has a run with its offset, and they add up to this modulo eight.
spec fn is_choice(legs: [List<u32?>], offsets: [Int], total: Int) -> Bool {
  offsets.size <= legs.size
    and 0 <= offsets.sum()
    and offsets.sum() % 8 == total
    and every i, offset in offsets { 0 <= offset < legs[i].size and legs[i][offset] is not none }
}

// Picks an offset for each leg, so that they add up to whole phrases at the least cost.
fn cheapest_offsets(legs: [List<u32?>]) -> List<Int> {
  proved require legs.size <= max_moves, every costs in legs { costs.size == 8 }
  proved require can_total(legs, legs.size, 0)
  claim result.size == legs.size, is_choice(legs, result, 0)

  // The cheapest choice for the legs so far, for each total of their offsets.
  var best = Map.of_pairs([(0, Choice { cost: 0, offsets: [] })])
  for done, costs in legs {
    invariant are_choices(legs, done, best)
    invariant every total in 0..8 {
      if can_total(legs, done, total) { best.has(total) }
    }

    var next = Map<Int, Choice>()
    for total, choice in best {
      invariant are_choices(legs, done + 1, next)
      invariant every tried, _ in best {
        _rest.has(tried)
          or every offset in 0..8 { costs[offset] is none or next.has((tried + offset) % 8) }
      }

      spec before = next
      for offset, leg_cost in costs {
        invariant are_choices(legs, done + 1, next)
        invariant every kept, _ in before { next.has(kept) }
        invariant every earlier in 0..offset {
          costs[earlier] is none or next.has((total + earlier) % 8)
        }

        cost = choice.cost + (leg_cost else continue)
        new_total = (total + offset) % phrase_beats
        if next.get(new_total) is some(rival) and rival.cost <= cost { continue }
        proof pigeonhole_in_range(next.keys(), key => key, 0, 8)
        next[new_total] = Choice { cost, offsets: choice.offsets + [offset] }
      }
    }

    best = next
  }

  (best.get(0) else panic("a leg can take in the whole loop seven more times")).offsets
}
