// Suggests a move to teach next, by trying each unfamiliar move as if the whole class knew it.
import json { Json }
import ./coverage { Coverage }
import ./dance { Move, max_moves }
import ./dead_ends
import ./drills
import ./floor { Floor }
import ./lessons { Lesson }
import ./runs { leads_to, stuck_count }
import ./ways_back

// A count as it is now, and as it would be once the move is taught.
pub data Change is Json { before: Int, after: Int }

pub data Suggestion is Json {
  move: Move,
  new_to: List<Int>,
  no_way_back: Change,
  left_out: Change,
  dead_ends: Change,
  starts_from_known_position: Bool,
  can_be_looped: Bool,
}

// Less is better, and each part only settles the ties of those before it. `help_count` is the
// number of stuck moves that have this move on an easiest way back.
fn Suggestion.rank(self, help_count: Int) -> (Int, Int, Int, Bool, Int, Bool, Int) {
  (
    @no_way_back.after,
    @left_out.after,
    -help_count,
    not @starts_from_known_position,
    @dead_ends.after,
    not @can_be_looped,
    @new_to.size,
  )
}

// How many of the requested moves have no way back, and how many the drill leaves out for any
// reason.
data Missing { stuck: Int, left_out: Int }

// What would be missing if these were the familiar moves.
fn Missing.of(lesson: Lesson, familiar: [Move]) -> Missing {
  require lesson.to_drill.size + familiar.size <= max_moves

  coverage = Coverage.of(lesson.to_drill, familiar)
  Missing {
    stuck: coverage.left_out.count(entry => entry.reason is :no_way_back),
    left_out: coverage.left_out.size + lesson.excluded.size,
  }
}

// What would be missing once the class had learned this move.
fn missing_after(lesson: Lesson, move: Move) -> Missing {
  require lesson.to_drill.size + lesson.familiar.size < max_moves
  proved require every other in lesson.to_drill + lesson.familiar + [move] {
    not lesson.excluded.has(other)
  }

  claim result.stuck == stuck_count(lesson.to_drill + lesson.familiar + [move], lesson.to_drill)
  claim result.left_out
    == drills.plan(Lesson {
      to_drill: lesson.to_drill,
      familiar: lesson.familiar + [move],
      unfamiliar: [],
      excluded: lesson.excluded,
    }).left_out.size

  claim never panics

  Missing.of(lesson, (copy lesson.familiar) + [move])
}

// `new_to` gives the attendees who haven't learned a move. A tie goes to the earliest move.
pub fn suggest(lesson: Lesson, new_to: pure fn(Move) -> List<Int>) -> Suggestion? {
  require lesson.to_drill.size + lesson.familiar.size + lesson.unfamiliar.size <= max_moves
  spec known = lesson.to_drill + lesson.familiar
  proved require every move in known + lesson.unfamiliar { not lesson.excluded.has(move) }

  claim (result is none) == lesson.unfamiliar.is_empty()
  claim if result is some(best) { lesson.unfamiliar.has(best.move) }

  // No other move would leave fewer of the requested moves stuck.
  claim if result is some(best) {
    every move in lesson.unfamiliar {
      stuck_count(known + [best.move], lesson.to_drill)
        <= stuck_count(known + [move], lesson.to_drill)
    }
  }

  // Of those that would leave as few stuck, none would leave fewer out of the drill.
  claim if result is some(best) {
    best.left_out.after == missing_after(lesson, best.move).left_out
      and every move in lesson.unfamiliar {
        if stuck_count(known + [move], lesson.to_drill) == best.no_way_back.after {
          best.left_out.after <= missing_after(lesson, move).left_out
        }
      }
  }

  // Its counts of stuck moves are true.
  claim if result is some(best) {
    best.no_way_back.before == stuck_count(known, lesson.to_drill)
      and best.no_way_back.after == stuck_count(known + [best.move], lesson.to_drill)
  }

  // What it says of the move's start and end is true.
  claim if result is some(best) {
    best.can_be_looped == leads_to(known + [best.move], best.move.end, best.move.start)
      and best.starts_from_known_position
        == any move in known { move.start == best.move.start or move.end == best.move.start }
  }

  danceable = lesson.danceable()
  before = Missing.of(lesson, lesson.familiar)
  dead_end_count = dead_ends.find(danceable).size

  options = lesson.unfamiliar.map(move => {
    moves = (copy danceable) + [move]
    after = missing_after(lesson, move)
    Suggestion {
      move,
      new_to: new_to(move),
      no_way_back: Change { before: before.stuck, after: after.stuck },
      left_out: Change { before: before.left_out, after: after.left_out },
      dead_ends: Change { before: dead_end_count, after: dead_ends.find(moves).size },
      starts_from_known_position: danceable.any(
        other => move.start == other.start or move.start == other.end
      ),
      can_be_looped: Floor.of(moves).can_loop(danceable.size),
    }
  })

  help_counts = ways_back.help_counts(lesson)
  options.min_by(option => option.rank(help_counts.get(option.move.id) else 0))
}
