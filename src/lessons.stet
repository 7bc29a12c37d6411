// Sorts the school's moves by what they are to tonight's attendees.
import ./dance { Move, MoveId }

// A move, with the accounts that marked it.
pub data MarkedMove { move: Move, known_by: List<Int>, shaky_for: List<Int> }

// Returns the attendees who haven't learned the move.
pub fn MarkedMove.new_to(self, attendees: [Int]) -> List<Int> {
  claim every who: Int {
    result.has(who) == (attendees.has(who) and not @known_by.has(who) and not @shaky_for.has(who))
  }

  attendees.filter(who => not @known_by.has(who) and not @shaky_for.has(who))
}

type Standing = requested | familiar | unfamiliar

fn MarkedMove.standing(self, attendees: [Int], included: [MoveId]) -> Standing {
  if included.has(@move.id) or attendees.any(who => @shaky_for.has(who)) { return :requested }
  if attendees.all(who => @known_by.has(who)) { :familiar } else { :unfamiliar }
}

// Each list is in the order that its moves were recorded.
pub data Lesson { requested: List<Move>, familiar: List<Move>, unfamiliar: List<Move> }

// `included` has the moves that the teacher wants drilled, whatever their marks.
pub fn Lesson.of(repertoire: [MarkedMove], attendees: [Int], included: [MoveId]) -> Lesson {
  // The requested moves are just those that someone here finds shaky, or the teacher included.
  claim every move: Move {
    result.requested.has(move) == any marked in repertoire {
      marked.move == move
        and (included.has(move.id) or any who in attendees { marked.shaky_for.has(who) })
    }
  }

  // Everyone here knows each familiar move.
  claim every move in result.familiar {
    any marked in repertoire {
      marked.move == move and every who in attendees { marked.known_by.has(who) }
    }
  }

  // No move that everyone here knows goes unused.
  claim every marked in repertoire {
    if every who in attendees { marked.known_by.has(who) } {
      result.familiar.has(marked.move) or result.requested.has(marked.move)
    }
  }

  // The unfamiliar moves are just those that aren't requested, and that someone here doesn't know.
  claim every move: Move {
    result.unfamiliar.has(move) == any marked in repertoire {
      marked.move == move
        and not included.has(move.id)
        and (every who in attendees { not marked.shaky_for.has(who) })
        and any who in attendees { not marked.known_by.has(who) }
    }
  }

  Lesson {
    requested: moves_with(:requested, repertoire, attendees, included),
    familiar: moves_with(:familiar, repertoire, attendees, included),
    unfamiliar: moves_with(:unfamiliar, repertoire, attendees, included),
  }
}

fn moves_with(
  standing: Standing,
  repertoire: [MarkedMove],
  attendees: [Int],
  included: [MoveId],
) -> List<Move> {
  repertoire
    .filter(marked => marked.standing(attendees, included) == standing)
    .map(marked => marked.move)
}

// The moves that the class can be asked to dance, with the requested ones first.
pub fn Lesson.danceable(self) -> List<Move> {
  claim every move: Move {
    result.has(move) == (@requested.has(move) or @familiar.has(move))
  }

  @requested + @familiar
}
