// Orders the stops of a round trip so that it's short. The shortest is NP-hard to find, so this
// uses Karp's patching heuristic: give each stop its best successor, and merge the cycles that
// result.
part proofs/tours

import graph

// `costs[from * count + to]` is the cost of going straight from one stop to another.
pub data Distances { count: graph.Count, costs: List<u32> } where costs.size == count * count

fn Distances.between(self, from: Int, to: Int) -> u32 {
  require 0 <= from < @count, 0 <= to < @count

  @costs[from * @count + to]
}

// Whether this has each number below `count` once.
spec fn is_shuffle(stops: [Int], count: Int) -> Bool {
  stops.size == count
    and stops.all_distinct(stop => stop)
    and every stop in stops { 0 <= stop < count }
}

// Returns every stop once, beginning with stop 0.
pub fn short_tour(distances: Distances) -> List<Int> {
  claim result.size == distances.count, result.is_empty() or result[0] == 0
  claim every stop in result { 0 <= stop < distances.count }
  claim every stop in 0..distances.count { result.has(stop) }
  claim never panics
  claim terminates

  if distances.count == 0 { return [] }

  var next = best_successors(distances), tour = cycle_from_first(next)
  while cheapest_merge(distances, next, tour) is some((inside, outside)) {
    invariant is_shuffle(next, distances.count) and is_first_cycle(next, tour)
    decreases distances.count - tour.size

    spec (before, shorter) = (next, tour)
    next.swap(inside, outside)
    tour = cycle_from_first(next)
    proof merging_adds_stops(before, shorter, inside, outside, next, tour)
  }

  proof pigeonhole(range_list(0, distances.count), stop => stop, tour)
  tour
}

// Gives each stop a successor of its own. The library's solver isn't proved to, so its answer is
// checked. Failing that, each stop follows itself, which only makes the tour longer.
fn best_successors(distances: Distances) -> List<Int> {
  claim is_shuffle(result, distances.count)

  stops = List.filled_by(distances.count, stop => stop)
  proposed = graph.min_cost_assignment(distances.count, distances.count, distances.costs)
    .filter_map(stop => stop.map(number => Int(number)))
  if proposed.sorted() == stops { proposed } else { stops }
}

// Whether `cycle` has the stops that follow from stop 0, until it comes round again.
spec fn is_first_cycle(next: [Int], cycle: [Int]) -> Bool {
  0 < cycle.size <= next.size
    and cycle[0] == 0
    and cycle.all_distinct(stop => stop)
    and (every stop in cycle { 0 <= stop < next.size })
    and (every i in 1..cycle.size { cycle[i] == next[cycle[i - 1]] })
    and next[cycle[cycle.size - 1]] == 0
}

fn cycle_from_first(next: [Int]) -> List<Int> {
  proved require next.size > 0, is_shuffle(next, next.size)
  claim is_first_cycle(next, result)

  var cycle: List<Int> = [0], stop = next[0]
  while stop != 0 {
    // No stop comes twice, so the loop ends before it runs out of stops.
    invariant 0 < cycle.size <= next.size
      and cycle[0] == 0
      and cycle.all_distinct(each_stop => each_stop)
    invariant every i in 1..cycle.size { cycle[i] == next[cycle[i - 1]] }
    invariant stop == next[cycle[cycle.size - 1]]
    decreases next.size - cycle.size

    cycle.push(stop)
    proof pigeonhole_in_range(cycle, each_stop => each_stop, 0, next.size)
    stop = next[stop]
  }

  cycle
}

// Two cycles become one when a stop of each swaps successors. Returns the stop on the tour and the
// one off it that add the least by doing so, or none if the tour has every stop.
fn cheapest_merge(distances: Distances, next: [Int], tour: [Int]) -> (Int, Int)? {
  proved require is_shuffle(next, distances.count), is_first_cycle(next, tour)
  claim if result is some((inside, outside)) {
    tour.has(inside) and not tour.has(outside) and 0 <= outside < next.size
  }

  claim if result is none {
    every stop in 0..next.size { tour.has(stop) }
  }

  on_tour = Set.of(tour)
  others = List.filled_by(next.size, stop => stop).filter(stop => not on_tour.has(stop))

  var cheapest: (Int, Int)? = none, least = Int.max_value()
  for row, inside in tour {
    invariant if cheapest is none { least == Int.max_value() and (row == 0 or others.is_empty()) }

    for outside in others {
      added = Int(distances.between(inside, next[outside]))
        + distances.between(outside, next[inside])
        - distances.between(inside, next[inside])
        - distances.between(outside, next[outside])
      if added < least {
        cheapest = (inside, outside)
        least = added
      }
    }
  }

  cheapest
}

// Here the stops are cheap to visit backward.
expect short_tour(Distances { count: 3, costs: [9, 9, 1, 1, 9, 9, 9, 1, 9] }) == [0, 2, 1]

// The solver's answer is the one that's used.
expect best_successors(Distances { count: 3, costs: [9, 9, 1, 1, 9, 9, 9, 1, 9] }) == [2, 0, 1]

test "a tour has every stop once" (rows: [[u8; 6]; 6]) {
  tour = short_tour(Distances { count: 6, costs: List.filled_by(36, i => u32(rows[i / 6][i % 6])) })
  expect tour[0] == 0 and tour.sorted() == [0, 1, 2, 3, 4, 5]
}
