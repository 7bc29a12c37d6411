// Decides which of the requested moves go in the drill, and why the others can't.
//
// Only holds and feet matter here. Beats never keep a move out, since any loop is a whole number of
// phrases once it has been danced eight times.
import json { Json }
import ./dance { Move }
import ./floor { Floor }
import ./lessons { Lesson }

pub type Reason =
  | no_way_back    // Nothing that the class can dance leads from the move's end back to its start.
  | separate_loop  // The move can be looped, but not along with the drill's moves.

pub data LeftOut is Json { move: Move, reason: Reason, explanation: Text }

pub data Coverage { connected: List<Move>, left_out: List<LeftOut> }

// Picks the loop that has the most requested moves. Of those that tie, it picks the one with the
// move that was recorded first.
pub fn Coverage.of(lesson: Lesson) -> Coverage {
  claim every move in lesson.requested {
    result.connected.has(move) or any entry in result.left_out { entry.move == move }
  }

  claim every entry in result.left_out { lesson.requested.has(entry.move) }

  groups = Floor.of(lesson.danceable()).loop_groups(lesson.requested.size)
  chosen = most_common(groups)

  var connected = List<Move>(), left_out = List<LeftOut>()
  for index, move in lesson.requested {
    match groups[index] {
      none => left_out.push(leave_out(move, :no_way_back))
      some(group) if group == chosen => connected.push(move)
      some(_) => left_out.push(leave_out(move, :separate_loop))
    }
  }

  Coverage { connected, left_out }
}

// A tie goes to the group that comes first.
fn most_common(groups: [Int?]) -> Int? {
  var sizes = Map<Int, Int>()
  for group in groups {
    if group is some(number) { sizes.increment(number) }
  }

  (try sizes.entry_list().min_by(entry => -entry.value)).key
}

fn leave_out(move: Move, reason: Reason) -> LeftOut {
  explanation = match reason {
    :no_way_back => "Nothing that the class can dance leads from {move.end} back to {move.start}."
    :separate_loop => "It needs a loop of its own, since the class can't dance both from the drill to {move.start} and back."
  }

  LeftOut { move, reason, explanation }
}
