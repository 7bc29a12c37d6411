// Orders the stops of a round trip so that it's short. The shortest is NP-hard to find, so this
// uses Karp's patching heuristic: give each stop its best successor, and merge the cycles that
// result.
import graph

// `costs[from * count + to]` is the cost of going straight from one stop to another.
pub data Distances { count: Size, costs: List<u32> } where costs.size == count * count

fn Distances.between(self, from: Int, to: Int) -> Int { @costs[from * @count + to] }

// Returns every stop once, beginning with stop 0.
pub fn short_tour(distances: Distances) -> List<Int> {
  if distances.count == 0 { return [] }

  var next = graph.min_cost_assignment(distances.count, distances.count, distances.costs)
    .map(stop => Int(stop else panic("a square matrix leaves no row over")))
  loop {
    tour = cycle_from_first(next)
    (inside, outside) = cheapest_merge(distances, next, tour) else return tour
    next.swap(inside, outside)
  }
}

fn cycle_from_first(next: [Int]) -> List<Int> {
  var cycle: List<Int> = [0], stop = next[0]
  while stop != 0 {
    cycle.push(stop)
    stop = next[stop]
  }

  cycle
}

// Two cycles become one when a stop of each swaps successors. Returns the stop on the tour and the
// one off it that add the least by doing so, or none if the tour has every stop.
fn cheapest_merge(distances: Distances, next: [Int], tour: [Int]) -> (Int, Int)? {
  on_tour = Set.of(tour)
  others = List.filled_by(next.size, stop => stop).filter(stop => not on_tour.has(stop))

  var cheapest: (Int, Int)? = none, least = Int.max_value()
  for inside in tour {
    for outside in others {
      added = distances.between(inside, next[outside])
        + distances.between(outside, next[inside])
        - distances.between(inside, next[inside])
        - distances.between(outside, next[outside])
      if added < least {
        cheapest = (inside, outside)
        least = added
      }
    }
  }

  cheapest
}

// Here the stops are cheap to visit backward.
expect short_tour(Distances { count: 3, costs: [9, 9, 1, 1, 9, 9, 9, 1, 9] }) == [0, 2, 1]

test "a tour has every stop once" (rows: [[u8; 6]; 6]) {
  tour = short_tour(Distances { count: 6, costs: List.filled_by(36, i => u32(rows[i / 6][i % 6])) })
  expect tour[0] == 0 and tour.sorted() == [0, 1, 2, 3, 4, 5]
}
