// Sorts the school's moves by what they are to tonight's attendees.
import ./dance { Move, MoveId }

// A move, with the accounts that marked it.
pub data MarkedMove { move: Move, known_by: List<Int>, shaky_for: List<Int> }

// Returns the attendees who haven't learned the move.
pub fn MarkedMove.new_to(self, attendees: [Int]) -> List<Int> {
  claim every who: Int {
    result.has(who) == (attendees.has(who) and not @known_by.has(who) and not @shaky_for.has(who))
  }

  attendees.filter(who => not @known_by.has(who) and not @shaky_for.has(who))
}

// The moves that the query asks to have drilled, and those that it rules out, whatever their marks.
pub data Choices { included: List<MoveId> = [], excluded: List<MoveId> = [] }

type Standing = to_drill | familiar | unfamiliar | excluded

// An excluded move has no part in the lesson, unless it's requested.
fn MarkedMove.standing(self, attendees: [Int], choices: Choices) -> Standing? {
  is_requested = choices.included.has(@move.id) or attendees.any(who => @shaky_for.has(who))
  if choices.excluded.has(@move.id) {
    return if is_requested { :excluded } else { none }
  }

  if is_requested { return :to_drill }
  if attendees.all(who => @known_by.has(who)) { :familiar } else { :unfamiliar }
}

// Each list is in the order that its moves were recorded. A requested move is either in `to_drill`
// or in `excluded`, so the planner never sees an excluded one as one that can be danced.
pub data Lesson {
  to_drill: List<Move>,
  familiar: List<Move>,
  unfamiliar: List<Move>,
  excluded: List<Move>,
}

pub fn Lesson.of(repertoire: [MarkedMove], attendees: [Int], choices: Choices) -> Lesson {
  // The requested moves are just those that someone here finds shaky, or the query included.
  claim every move: Move {
    result.requested().has(move) == any marked in repertoire {
      marked.move == move
        and (choices.included.has(move.id) or any who in attendees { marked.shaky_for.has(who) })
    }
  }

  // An excluded move can't be danced or taught, and no other is called excluded.
  claim every move in result.to_drill + result.familiar + result.unfamiliar {
    not choices.excluded.has(move.id)
  }

  claim every move in result.excluded { choices.excluded.has(move.id) }

  // Everyone here knows each familiar move.
  claim every move in result.familiar {
    any marked in repertoire {
      marked.move == move and every who in attendees { marked.known_by.has(who) }
    }
  }

  // No move that everyone here knows goes unused, unless it's excluded.
  claim every marked in repertoire {
    if every who in attendees { marked.known_by.has(who) } {
      result.familiar.has(marked.move)
        or result.to_drill.has(marked.move)
        or choices.excluded.has(marked.move.id)
    }
  }

  // The unfamiliar moves are just those that are neither requested nor excluded, and that someone
  // here doesn't know.
  claim every move: Move {
    result.unfamiliar.has(move) == any marked in repertoire {
      marked.move == move
        and not choices.included.has(move.id)
        and not choices.excluded.has(move.id)
        and (every who in attendees { not marked.shaky_for.has(who) })
        and any who in attendees { not marked.known_by.has(who) }
    }
  }

  Lesson {
    to_drill: moves_with(:to_drill, repertoire, attendees, choices),
    familiar: moves_with(:familiar, repertoire, attendees, choices),
    unfamiliar: moves_with(:unfamiliar, repertoire, attendees, choices),
    excluded: moves_with(:excluded, repertoire, attendees, choices),
  }
}

fn moves_with(
  standing: Standing,
  repertoire: [MarkedMove],
  attendees: [Int],
  choices: Choices,
) -> List<Move> {
  repertoire
    .filter(marked => marked.standing(attendees, choices) == standing)
    .map(marked => marked.move)
}

// Every requested move, even if it's excluded, in the order that they were recorded.
pub fn Lesson.requested(self) -> List<Move> {
  claim every move: Move {
    result.has(move) == (@to_drill.has(move) or @excluded.has(move))
  }

  (@to_drill + @excluded).sorted_by(move => move.id.value)
}

// The moves that the class can be asked to dance, with those to drill first.
pub fn Lesson.danceable(self) -> List<Move> {
  claim every move: Move {
    result.has(move) == (@to_drill.has(move) or @familiar.has(move))
  }

  @to_drill + @familiar
}
