// Puts a loop's turns on count 1. A turn lasts whole phrases and ends where it starts, so it can be
// moved without changing where, or on what count, any other step begins. As in joins.stet, a move
// is named by its index in the lesson's danceable moves.
part proofs/turns

import ./dance { Move, phrase_beats }
import ./joins { Joiner, Walk, beats_of, is_whole_loop }
import ./runs { is_turn }

// A position's number, and how many beats of the phrase have gone.
data Place { position: Int, offset: Int }

// A step of a loop. It's a turn just when its two places are the same.
data Hop { move: Int, from: Place, to: Place }

// Whether each turn begins on count 1, if any step begins there on count 1.
pub spec fn is_aligned(moves: [Move], walk: [Int]) -> Bool {
  (every move in walk { 0 <= move < moves.size }) and every i, turn in walk {
    every j, other in walk {
      if is_turn(moves[turn])
          and moves[other].start == moves[turn].start
          and beats_of(moves, walk[..j]) % 8 == 0 {
        beats_of(moves, walk[..i]) % 8 == 0
      }
    }
  }
}

// Returns the same steps, with the same one first. A turn that's off count 1 goes after the last
// step that ends a phrase in its position, if there is one, so such turns keep their order.
pub fn aligned(joiner: Joiner, walk: [Int]) -> Walk {
  spec moves = joiner.floor.moves
  proved require is_whole_loop(moves, walk)
  claim is_whole_loop(moves, result), is_aligned(moves, result)
  claim is_permutation(result, walk), result[0] == walk[0]
  claim every move in walk { result.has(move) }
  claim beats_of(moves, result) == beats_of(moves, walk)
  claim if every move in walk { moves[move].beats % 8 == 0 } { result == walk }
  claim never panics
  claim terminates

  var hops = hops_of(joiner, walk)
  on_one = Set.of(hops.filter(hop => hop.to.offset == 0).map(hop => hop.to.position))
  while hops.find_where(hop => is_stray(hop, on_one)) is some(at) {
    invariant is_circuit(joiner, hops) and hops[0].move == walk[0]
    invariant is_permutation(hops.map(hop => hop.move), walk)
    invariant every position: Int {
      on_one.has(position) == hops.any(hop => hop.to == Place { position, offset: 0 })
    }

    invariant if every move in walk { moves[move].beats % 8 == 0 } {
      hops.map(hop => hop.move) == walk and every hop in hops { hop.from.offset == 0 }
    }

    decreases hops.count(hop => hop.from.offset != 0)

    spec before = hops
    turn = hops.remove(at)
    proof turn_can_go(joiner, before, at)
    place = Place { position: turn.from.position, offset: 0 }
    last = hops.find_last_where(hop => hop.to == place) else panic("a phrase ends there")
    proof turn_can_come(joiner, hops, last, Hop { move: turn.move, from: place, to: place })
    hops.insert(last + 1, Hop { move: turn.move, from: place, to: place })
  }

  proof circuit_is_loop(joiner, hops)
  proof no_stray_is_aligned(joiner, hops, on_one)
  hops.map(hop => hop.move)
}

fn is_stray(hop: Hop, on_one: Set<Int>) -> Bool {
  hop.from == hop.to and hop.from.offset != 0 and on_one.has(hop.from.position)
}

fn hops_of(joiner: Joiner, walk: [Int]) -> List<Hop> {
  spec moves = joiner.floor.moves
  proved require is_whole_loop(moves, walk)
  claim is_circuit(joiner, result), result.map(hop => hop.move) == walk
  claim if every move in walk { moves[move].beats % 8 == 0 } {
    every hop in result { hop.from.offset == 0 }
  }

  var hops = List<Hop>(), offset = 0
  for done, move in walk {
    invariant hops.size == done and offset == beats_of(moves, walk[..done]) % 8
    invariant every i, hop in hops { hop.move == walk[i] and is_hop(joiner, hop) }
    invariant if done > 0 {
      hops[0].from.offset == 0 and hops[done - 1].to.offset == offset
    }

    invariant if every one in walk { moves[one].beats % 8 == 0 } {
      offset == 0 and every hop in hops { hop.from.offset == 0 }
    }

    (start, end) = joiner.floor.edges[move]
    from = Place { position: start, offset }
    offset = (offset + joiner.beats[move]) % phrase_beats
    hops.push(Hop { move, from, to: Place { position: end, offset } })
  }

  hops
}
