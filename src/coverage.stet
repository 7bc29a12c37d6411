// Decides which of the requested moves go in the drill, and why the others can't.
//
// Only holds and feet matter here. Beats never keep a move out, since any loop is a whole number of
// phrases once it has been danced eight times.
part proofs/coverage

import json { Json }
import ./dance { Move, max_moves }
import ./floor { Floor }
import ./lessons { Lesson }
import ./runs { Run, is_loop, leads_to, needs_phrases, share_loop, stuck_count }

pub type Reason =
  | no_way_back    // Nothing that the class can dance leads from the move's end back to its start.
  | separate_loop  // The move can be looped, but not along with the drill's moves.
  | excluded       // The query ruled the move out for tonight.
  | too_long       // Every loop that holds the move is over the practice's limit.

// Only a move that's too long has `phrases_needed`, the fewest phrases of any loop that holds it.
pub data LeftOut is Json {
  move: Move,
  reason: Reason,
  explanation: Text,
  phrases_needed: Int? = none,
}

pub data Coverage { connected: List<Move>, left_out: List<LeftOut> }

// Whether the reason is true, for a class that can dance these moves.
pub spec fn is_true(moves: [Move], entry: LeftOut) -> Bool {
  match entry.reason {
    :no_way_back => not leads_to(moves, entry.move.end, entry.move.start)
    :separate_loop => leads_to(moves, entry.move.end, entry.move.start)
    :excluded => not moves.has(entry.move)
    :too_long => entry.phrases_needed is some(phrases) and needs_phrases(moves, entry.move, phrases)
  }
}

// Picks the loop that has the most requested moves. Of those that tie, it picks the one with the
// move that was recorded first.
pub fn Coverage.of(to_drill: [Move], familiar: [Move]) -> Coverage {
  require to_drill.size + familiar.size <= max_moves
  spec moves = to_drill + familiar

  claim every move in to_drill {
    result.connected.has(move) != result.left_out.any(entry => entry.move == move)
  }

  claim result.connected.size + result.left_out.size == to_drill.size
  claim every move in result.connected { to_drill.has(move) }
  claim every entry in result.left_out {
    to_drill.has(entry.move)
      and is_true(moves, entry)
      and entry.reason is :no_way_back | :separate_loop
  }

  claim result.left_out.count(entry => entry.reason is :no_way_back) == stuck_count(moves, to_drill)

  // The connected moves can all be in one loop, and none of the others can join them.
  claim every a in result.connected {
    every b in result.connected { share_loop(moves, a, b) }
  }

  claim every a in result.connected {
    every entry in result.left_out { not share_loop(moves, a, entry.move) }
  }

  // No loop has more of the requested moves.
  claim every other: Run {
    if is_loop(moves, other.moves) {
      to_drill.count(move => other.moves.has(move))
        <= to_drill.count(move => result.connected.has(move))
    }
  }

  groups = Floor.of(to_drill + familiar).loop_groups(to_drill.size)
  chosen = most_common(groups)
  prove are_groups(moves, groups) by { groups_are_exact(moves, groups) }

  var connected = List<Move>(), left_out = List<LeftOut>()
  for index, move in to_drill {
    invariant connected.size + left_out.size == index
    invariant left_out.count(entry => entry.reason is :no_way_back)
      == stuck_count(moves, to_drill[..index])
    invariant every a in connected {
      any i in 0..index {
        to_drill[i] == a and chosen is not none and groups[i] == chosen
      }
    }

    invariant every entry in left_out {
      is_true(moves, entry)
        and entry.reason is :no_way_back | :separate_loop
        and any i in 0..index {
          to_drill[i] == entry.move and (chosen is none or groups[i] != chosen)
        }
    }

    invariant every i in 0..index {
      if chosen is not none and groups[i] == chosen {
        connected.has(to_drill[i])
      } else {
        left_out.any(entry => entry.move == to_drill[i])
      }
    }

    match groups[index] {
      none => left_out.push(leave_out(move, :no_way_back))
      some(group) if group == chosen => connected.push(move)
      some(_) => left_out.push(leave_out(move, :separate_loop))
    }
  }

  prove every other: Run {
    if is_loop(moves, other.moves) {
      to_drill.count(move => other.moves.has(move)) <= to_drill.count(move => connected.has(move))
    }
  } by {
    no_loop_has_more(moves, to_drill, groups, chosen, connected, other.moves)
  }

  Coverage { connected, left_out }
}

pub spec fn is_most_common(groups: [Int?], chosen: Int?) -> Bool {
  every group in groups {
    if group is not none {
      chosen is not none and groups.count_of(group) <= groups.count_of(chosen)
    }
  }
}

// Picks the group that /drill has. A tie goes to the one that comes first.
pub fn most_common(groups: [Int?]) -> Int? {
  claim is_most_common(groups, result)

  var sizes = Map<Int, Int>()
  for done, group in groups {
    invariant sizes.size <= done
    invariant every number: Int {
      (sizes.get(number) else 0) == groups[..done].count_of(some(number))
    }

    if group is some(number) { sizes.increment(number) }
  }

  prove every group in groups {
    if group is some(number) {
      groups.count_of(group) > 0 and sizes.get(number) == groups.count_of(group)
    }
  }

  (try sizes.entry_list().min_by(entry => -entry.value)).key
}

// Adds the lesson's excluded moves to these, and puts them all in the order that they were
// recorded.
pub fn with_excluded(lesson: Lesson, left_out: [LeftOut]) -> List<LeftOut> {
  claim result.size == left_out.size + lesson.excluded.size
  claim every entry in left_out { result.has(entry) }
  claim every move in lesson.excluded {
    result.any(entry => entry.move == move and entry.reason is :excluded)
  }

  claim every entry in result {
    left_out.has(entry) or (entry.reason is :excluded and lesson.excluded.has(entry.move))
  }

  excluded = lesson.excluded.map(move => leave_out(move, :excluded))
  (left_out + excluded).sorted_by(entry => entry.move.id.value)
}

pub fn leave_out(move: Move, reason: Reason, phrases_needed: Int? = none) -> LeftOut {
  claim result.move == move and result.reason == reason and result.phrases_needed == phrases_needed

  explanation = match reason {
    :no_way_back => "Nothing that the class can dance leads from {move.end} back to {move.start}."
    :separate_loop => "It needs a loop of its own, since the class can't dance both from the drill to {move.start} and back."
    :excluded => "It was excluded, so the class can't dance it tonight."
    :too_long => "Even the shortest loop that holds it has more phrases than the limit."
  }

  LeftOut { move, reason, explanation, phrases_needed }
}
