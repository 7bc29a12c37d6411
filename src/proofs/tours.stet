// Why merging cycles comes to an end.
part of tours

// Once two stops have swapped successors, the first cycle has all that it had, and more.
proof fn merging_adds_stops(
  before: [Int],
  shorter: [Int],
  inside: Int,
  outside: Int,
  next: [Int],
  tour: [Int],
) {
  require is_shuffle(before, before.size), is_first_cycle(before, shorter)
  require shorter.has(inside), not shorter.has(outside), 0 <= outside < before.size
  require next == before.with_item_at(inside, before[outside]).with_item_at(outside, before[inside])
  require is_shuffle(next, next.size), is_first_cycle(next, tour)
  claim tour.size > shorter.size

  prove every stop in 0..next.size { tour.has(stop) == tour.has(next[stop]) }

  cycle_is_closed(before, shorter, outside)
  if shorter.find(inside) is some(at) {
    // The stops up to `inside` still follow from stop 0, and the later ones still lead back to it.
    prove every i in 0..=at { tour.has(shorter[i]) }
    prove every back in 1..shorter.size - at { tour.has(shorter[shorter.size - back]) }
    pigeonhole(shorter + [next[inside]], stop => stop, tour)
  }
}

proof fn cycle_is_closed(next: [Int], cycle: [Int], stop: Int) {
  require is_shuffle(next, next.size), is_first_cycle(next, cycle), 0 <= stop < next.size
  claim cycle.has(stop) == cycle.has(next[stop])
}
