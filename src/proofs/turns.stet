// Why a loop is still one when a turn is moved, and why no turn is left off count 1.
part of turns

spec fn is_hop(joiner: Joiner, hop: Hop) -> Bool {
  0 <= hop.move < joiner.floor.edges.size
    and hop.from.position == joiner.floor.edges[hop.move].0
    and hop.to.position == joiner.floor.edges[hop.move].1
    and 0 <= hop.from.offset < 8
    and hop.to.offset == (hop.from.offset + joiner.floor.moves[hop.move].beats) % 8
}

// Whether the first hop begins on count 1, and each begins where the last one ended.
spec fn is_circuit(joiner: Joiner, hops: [Hop]) -> Bool {
  hops.size > 0
    and (every hop in hops { is_hop(joiner, hop) })
    and hops[0].from.offset == 0
    and hops[0].from == hops[hops.size - 1].to
    and every i in 1..hops.size { hops[i].from == hops[i - 1].to }
}

proof fn turn_can_go(joiner: Joiner, hops: [Hop], at: Int) {
  require is_circuit(joiner, hops), 0 < at < hops.size, hops[at].from == hops[at].to
  claim is_circuit(joiner, hops.without(at))
}

proof fn turn_can_come(joiner: Joiner, hops: [Hop], last: Int, turn: Hop) {
  require is_circuit(joiner, hops), 0 <= last < hops.size, is_hop(joiner, turn)
  require turn.from == hops[last].to, turn.to == turn.from
  claim is_circuit(joiner, hops[..last + 1] + [turn] + hops[last + 1..])
}

proof fn offsets_add_up(joiner: Joiner, hops: [Hop], at: Int) {
  spec (moves, walk) = (joiner.floor.moves, hops.map(hop => hop.move))

  require is_circuit(joiner, hops), 0 <= at < hops.size
  decreases at

  claim hops[at].from.offset == beats_of(moves, walk[..at]) % 8
  claim hops[at].to.offset == beats_of(moves, walk[..at + 1]) % 8

  if at > 0 { offsets_add_up(joiner, hops, at - 1) }
}

proof fn circuit_is_loop(joiner: Joiner, hops: [Hop]) {
  require is_circuit(joiner, hops)
  claim is_whole_loop(joiner.floor.moves, hops.map(hop => hop.move))

  offsets_add_up(joiner, hops, hops.size - 1)
}

proof fn no_stray_is_aligned(joiner: Joiner, hops: [Hop], on_one: Set<Int>) {
  spec (moves, walk) = (joiner.floor.moves, hops.map(hop => hop.move))

  require is_circuit(joiner, hops)
  require every hop in hops {
    not is_stray(hop, on_one) and (hop.to.offset != 0 or on_one.has(hop.to.position))
  }

  claim is_aligned(moves, walk)

  prove every i, turn in walk {
    every j, other in walk {
      if is_turn(moves[turn])
          and moves[other].start == moves[turn].start
          and beats_of(moves, walk[..j]) % 8 == 0 {
        beats_of(moves, walk[..i]) % 8 == 0
      }
    }
  } by {
    offsets_add_up(joiner, hops, i)
    offsets_add_up(joiner, hops, j)
    earlier = hops[if j == 0 { hops.size - 1 } else { j - 1 }]
    prove earlier.to == hops[j].from and moves[earlier.move].end == moves[other].start
  }
}
