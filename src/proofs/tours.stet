// Why merging cycles comes to an end.
part of tours

// Once two stops have swapped successors, the first cycle has all that it had, and more.
proof fn merging_adds_stops(
  before: [Int],
  shorter: [Int],
  inside: Int,
  outside: Int,
  next: [Int],
  tour: [Int],
) {
  require is_shuffle(before, before.size), is_first_cycle(before, shorter)
  require shorter.has(inside), not shorter.has(outside), 0 <= outside < before.size
  require next == before.with_item_at(inside, before[outside]).with_item_at(outside, before[inside])
  require is_shuffle(next, next.size), is_first_cycle(next, tour)
  claim tour.size > shorter.size

  prove every stop in 0..next.size { tour.has(stop) == tour.has(next[stop]) } by {
    cycle_is_closed(next, tour, stop)
  }

  cycle_is_closed(before, shorter, outside)
  if shorter.find(inside) is some(at) {
    prove every i in 0..=at { tour.has(shorter[i]) }
    prove every back in 1..shorter.size - at { tour.has(shorter[shorter.size - back]) }
    prove every i in at + 1..shorter.size { tour.has(shorter[shorter.size - (shorter.size - i)]) }
    pigeonhole(shorter + [next[inside]], stop => stop, tour)
  }
}

proof fn cycle_is_closed(next: [Int], cycle: [Int], stop: Int) {
  require is_shuffle(next, next.size), is_first_cycle(next, cycle), 0 <= stop < next.size
  claim cycle.has(stop) == cycle.has(next[stop])

  if cycle.find(stop) is some(at) {
    prove next[stop] == if at + 1 < cycle.size { cycle[at + 1] } else { cycle[0] }
  }

  if cycle.find(next[stop]) is some(at) {
    prove stop == if at > 0 { cycle[at - 1] } else { cycle[cycle.size - 1] }
  }
}
