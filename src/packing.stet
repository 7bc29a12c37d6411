// Shares stops among round trips of limited length, aiming for the fewest trips and then the fewest
// beats. The best is NP-hard to find, so this is a ruin-and-recreate search: take a few stops out,
// put each back where it adds the least, and keep the result unless it's worse.
import random
import ./dance { max_moves, phrase_beats }

// Item n is the fewest beats of a way that lasts n more than a whole number of phrases.
pub type Lengths = [i32; 8]

// The length of a way that doesn't exist. It's longer than any real one, and two can be added.
pub const no_way: i32 = 1 << 29

// `legs[from * count + to]` has the lengths from the start of one stop to the start of another.
pub data Stops { count: Size, legs: List<Lengths> } where legs.size == count * count

fn Stops.leg(self, from: Int, to: Int) -> Lengths { @legs[from * @count + to] }

fn in_turn(first: Lengths, second: Lengths) -> Lengths {
  var both: Lengths = [no_way; 8]
  for a in 0..phrase_beats {
    for b in 0..phrase_beats {
      offset = (a + b) % phrase_beats
      both[offset] = min(both[offset], first[a] + second[b])
    }
  }

  both
}

// The stops of a trip, in order.
pub type Order = List<Int> where it.size <= max_moves

// A leg goes from each stop to the next. `without_leg[i]` has the lengths of all but leg i.
data Trip { order: Order, beats: Int, without_leg: List<Lengths> }

fn Trip.of(stops: Stops, take order: Order) -> Trip {
  legs = List.filled_by(order.size, i => stops.leg(order[i], order[(i + 1) % order.size]))
  var standing_still: Lengths = [no_way; 8]
  standing_still[0] = 0

  var without_leg = List<Lengths>(), before = standing_still, after = standing_still
  for leg in legs {
    without_leg.push(before)
    before = in_turn(before, leg)
  }

  for i, leg in reverse legs {
    without_leg[i] = in_turn(without_leg[i], after)
    after = in_turn(leg, after)
  }

  Trip { order, beats: before[0], without_leg }
}

// How long the trip would be if this leg went by way of another stop.
fn Trip.beats_with(self, stops: Stops, leg: Int, stop: Int) -> Int {
  (from, to) = (@order[leg], @order[(leg + 1) % @order.size])
  in_turn(in_turn(stops.leg(from, stop), stops.leg(stop, to)), @without_leg[leg])[0]
}

// Puts the stop where it adds the fewest beats, or in a new trip if none has room.
fn insert(edit trips: List<Trip>, stops: Stops, stop: Int, beat_limit: Int) {
  var best: (Int, Int)? = none, least = Int.max_value()
  for at, trip in trips {
    for leg in 0..trip.order.size {
      beats = trip.beats_with(stops, leg, stop)
      if beats <= beat_limit and beats - trip.beats < least {
        best = (at, leg)
        least = beats - trip.beats
      }
    }
  }

  (at, leg) = best else return trips.push(Trip.of(stops, [stop]))
  order = trips[at].order
  trips[at] = Trip.of(stops, order[..leg + 1] + [stop] + order[leg + 1..])
}

// No trip gets longer, since a leg can still pass through a stop that's gone.
fn without(trips: [Trip], stops: Stops, removed: [Int]) -> List<Trip> {
  trips.filter_map(trip => {
    order = trip.order.filter(stop => not removed.has(stop))
    if order.is_empty() { return none }
    if order.size == trip.order.size { copy trip } else { Trip.of(stops, order) }
  })
}

// Less is better.
fn score(trips: [Trip]) -> (Int, Int) { (trips.size, trips.sum(trip => trip.beats)) }

// The search stops after this many insertions, and not by the clock, so that its answer is always
// the same.
const insertions_per_stop = 300
const max_insertions = 10_000

// The most stops that a round picks at random.
const max_picks = 8

// Each stop is in one of the trips, unless it's over the limit by itself.
pub fn pack(stops: Stops, beat_limit: Int) -> List<Order> {
  all = List
    .filled_by(stops.count, stop => stop)
    .filter(stop => stops.leg(stop, stop)[0] <= beat_limit)
  var trips = List<Trip>(), rng = random.new(0)
  for stop in all.sorted_by(stop => -stops.leg(stop, stop)[0]) {
    insert(edit trips, stops, stop, beat_limit)
  }

  var insertions = 0
  while insertions < min(insertions_per_stop * all.size, max_insertions) {
    var removed = rng.sample(all, 1 + rng.below(min(all.size, max_picks)))

    // Taking out a whole trip gives the others a chance to do without it.
    if rng.below(2) == 0 {
      for stop in trips[rng.below(trips.size)].order { removed.push_unique(stop) }
      rng.shuffle(edit removed)
    }

    var rebuilt = without(trips, stops, removed)
    for stop in removed { insert(edit rebuilt, stops, stop, beat_limit) }
    if score(rebuilt) <= score(trips) { trips = rebuilt }
    insertions += removed.size
  }

  trips.map(trip => trip.order)
}
