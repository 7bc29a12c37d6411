// Plans the practice as several short drills. The claims on `plan` are rules 1 to 4 of NOTES.md.
part proofs/practices

import json { Json }
import ./coverage { LeftOut, is_true }
import ./dance { Move, max_moves, phrase_beats }
import ./drills { Drill, is_sound }
import ./joins { Joiner, Walk, beats_of }
import ./lessons { Lesson }
import ./loops { all_fit, any_has }
import ./proposals { Search }
import ./runs { Run, is_drill_of, length }
import ./turns

pub type MaxPhrases = Int where 1 <= it <= 64

pub data Practice is Json { drills: List<Drill>, left_out: List<LeftOut> }

// Whether the drill is sound, and has steps, and is within the limit.
spec fn is_short_drill(lesson: Lesson, drill: Drill, max_phrases: Int) -> Bool {
  is_sound(lesson, drill) and drill.steps.size > 0 and drill.phrases <= max_phrases
}

spec fn is_drilled(planned: [Drill], move: Move) -> Bool {
  any drill in planned { drill.has(move) }
}

// Whether the reason is true, and keeps the move out of any drill within the limit.
spec fn is_ruled_out(moves: [Move], entry: LeftOut, max_phrases: Int) -> Bool {
  is_true(moves, entry) and match entry.reason {
    :no_way_back => true
    :too_long => entry.phrases_needed is some(phrases) and phrases > max_phrases
    :separate_loop | :excluded => false
  }
}

// `mark_count` gives the number of attendees who find a move shaky.
pub fn plan(lesson: Lesson, max_phrases: MaxPhrases, mark_count: pure fn(Move) -> Int) -> Practice {
  require lesson.to_drill.size + lesson.familiar.size <= max_moves
  spec moves = lesson.to_drill + lesson.familiar
  proved require every move in lesson.excluded { not moves.has(move) }

  claim every drill in result.drills { is_short_drill(lesson, drill, max_phrases) }

  // A requested move is either danced or listed, and never both.
  claim every move in lesson.requested() {
    is_drilled(result.drills, move) != result.left_out.any(entry => entry.move == move)
  }

  // Only requested moves are listed, each with the true reason.
  claim every entry in result.left_out {
    if entry.reason is :excluded {
      lesson.excluded.has(entry.move)
    } else {
      lesson.to_drill.has(entry.move) and is_ruled_out(moves, entry, max_phrases)
    }
  }

  // No move goes unpracticed that some loop within the limit could have held.
  claim every move in lesson.to_drill {
    every other: Run {
      if is_drill_of(moves, other.moves, move) and length(other.moves) <= 8 * max_phrases {
        is_drilled(result.drills, move)
      }
    }
  }

  // An excluded move is never danced.
  claim every move in lesson.excluded { not is_drilled(result.drills, move) }

  search = Search(lesson)
  joiner = search.fewest_beats
  beat_limit = max_phrases * phrase_beats
  Draft { walks, left_out } = completed(lesson, joiner, search.propose(beat_limit), max_phrases)
  spec untidied = walks
  tidied = loops.merged(joiner, loops.without_spares(walks, lesson.to_drill.size), beat_limit)
  ordered = loops.most_needed_first(tidied, lesson.to_drill.map(move => mark_count(move)))
  planned = drills_of(lesson, joiner, ordered, max_phrases)

  prove every index, move in lesson.to_drill {
    if any_has(untidied, index) { any_has(ordered, index) and is_drilled(planned, move) }
  }

  prove every entry in left_out {
    every drill in planned { not drill.has(entry.move) }
  } by {
    is_never_danced(lesson, entry, drill, max_phrases)
  }

  prove every entry in left_out {
    every other: Run {
      not (is_drill_of(moves, other.moves, entry.move) and length(other.moves) <= 8 * max_phrases)
    }
  } by {
    fits_no_loop(moves, entry, other.moves, max_phrases)
  }

  Practice { drills: planned, left_out: coverage.with_excluded(lesson, left_out) }
}

// The loops of a practice before they're tidied, and the moves that none of them can hold.
data Draft { walks: List<Walk>, left_out: List<LeftOut> }

// Each requested move that's in none of these loops gets its shortest, or else is left out.
fn completed(
  lesson: Lesson,
  joiner: Joiner,
  take walks: List<Walk>,
  max_phrases: MaxPhrases,
) -> Draft {
  spec moves = lesson.to_drill + lesson.familiar
  proved require identical(joiner.floor.moves, moves), joiner.aim is :fewest_beats
  proved require all_fit(moves, walks, 8 * max_phrases)
  claim all_fit(moves, result.walks, 8 * max_phrases)
  claim every index, move in lesson.to_drill {
    any_has(result.walks, index) or result.left_out.any(entry => entry.move == move)
  }

  claim every entry in result.left_out {
    lesson.to_drill.has(entry.move) and is_ruled_out(moves, entry, max_phrases)
  }

  var left_out = List<LeftOut>()
  for index, move in lesson.to_drill {
    invariant every i in 0..index {
      any_has(walks, i) or left_out.any(entry => entry.move == lesson.to_drill[i])
    }

    if walks.any(walk => walk.has(index)) { continue }
    match joiner.shortest_loop(index) {
      none => left_out.push(coverage.leave_out(move, :no_way_back))
      some(walk) => {
        phrases = joiner.length(walk) / phrase_beats
        if phrases <= max_phrases {
          walks.push(walk)
        } else {
          left_out.push(coverage.leave_out(move, :too_long, phrases))
        }
      }
    }
  }

  Draft { walks, left_out }
}

fn drills_of(
  lesson: Lesson,
  joiner: Joiner,
  walks: [Walk],
  max_phrases: MaxPhrases,
) -> List<Drill> {
  spec moves = lesson.to_drill + lesson.familiar
  proved require identical(joiner.floor.moves, moves), all_fit(moves, walks, 8 * max_phrases)
  claim every drill in result { is_short_drill(lesson, drill, max_phrases) }
  claim every index, move in moves {
    if any_has(walks, index) { is_drilled(result, move) }
  }

  walks.map(walk => drill_of(lesson, joiner, walk))
}

// The drill begins with the loop's earliest recorded requested move. That settles which steps are
// on count 1, so the turns are placed after it.
fn drill_of(lesson: Lesson, joiner: Joiner, walk: [Int]) -> Drill {
  spec moves = lesson.to_drill + lesson.familiar
  proved require identical(joiner.floor.moves, moves), joins.is_whole_loop(moves, walk)
  claim is_short_drill(lesson, result, beats_of(moves, walk) / 8)
  claim every index in walk { result.has(moves[index]) }

  first = walk.find_min_by(move => move) else panic("a loop has a move")
  proof loops.rotation_is_loop(moves, walk, first)
  Drill.of(lesson, turns.aligned(joiner, loops.rotated(walk, first)))
}
