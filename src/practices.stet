// Plans the practice as several short drills.
import json { Json }
import ./coverage { Coverage, LeftOut }
import ./dance { Move, max_moves, phrase_beats }
import ./drills { Step }
import ./joins { Joiner }
import ./lessons { Lesson }
import ./loops { Loop }

pub type MaxPhrases = Int where 1 <= it <= 64

pub data ShortDrill is Json { beats: Int, phrases: Int, steps: List<Step> }
pub data Practice is Json { drills: List<ShortDrill>, left_out: List<LeftOut> }

// `mark_count` gives the number of attendees who find a move shaky.
pub fn plan(lesson: Lesson, max_phrases: MaxPhrases, mark_count: pure fn(Move) -> Int) -> Practice {
  require lesson.requested.size + lesson.familiar.size <= max_moves

  joiner = Joiner(lesson, :fewest_beats)
  limit = max_phrases * phrase_beats
  whole = drills.walk_through(lesson, Coverage.of(lesson).connected)
  var walks: List<Loop> = if 0 < joiner.length(whole) <= limit { [whole] } else { [] }

  var wanted = List<Int>(), left_out = List<LeftOut>()
  for index, move in lesson.requested {
    if walks.any(walk => walk.has(index)) { continue }
    match joiner.shortest_loop(index) {
      none => left_out.push(coverage.leave_out(move, :no_way_back))
      some(walk) if joiner.length(walk) <= limit => wanted.push(index)
      some(walk) =>
        left_out.push(coverage.leave_out(move, :too_long, joiner.length(walk) / phrase_beats))
    }
  }

  usual = Joiner(lesson)
  groups = joiner.floor.loop_groups(lesson.requested.size)
  for _, group in wanted.group_by(index => groups[index]) {
    for order in joiner.pack(group, limit) {
      // A requested move is only repeated if that saves a phrase.
      (shortest, plain) = (joiner.join(order), usual.join(order))
      walks.push(if joiner.length(shortest) < joiner.length(plain) { shortest } else { plain })
    }
  }

  tidied = loops.merged(joiner, loops.without_spares(walks, lesson.requested.size), limit)
  ordered = loops.most_needed_first(tidied, lesson.requested.map(move => mark_count(move)))
  Practice {
    drills: ordered.map(walk => drill_of(lesson, walk)),
    left_out: coverage.with_excluded(lesson, left_out),
  }
}

// The drill begins with the loop's earliest recorded requested move.
fn drill_of(lesson: Lesson, walk: [Int]) -> ShortDrill {
  first = walk.find_min_by(move => move) else panic("a loop has a move")
  steps = drills.steps_of(lesson, loops.rotated(walk, first))
  beats = steps.sum(step => Int(step.move.beats))
  ShortDrill { beats, phrases: beats / phrase_beats, steps }
}
