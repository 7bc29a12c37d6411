// Why a group's moves can be joined, and why a move that's left out is in no drill.
part of practices

import ../floor

proof fn group_can_join(moves: [Move], groups: [Int?], first: Int, members: [Int]) {
  require groups.size <= moves.size, members.size <= max_moves
  require every i in 0..groups.size { floor.is_group(moves, groups.size, i, groups[i]) }
  require every i in members { 0 <= i < groups.size and groups[i] == some(first) }
  claim joins.can_join(moves, members)

  prove every a in members {
    every b in members { runs.share_loop(moves, moves[a], moves[b]) }
  } by {
    floor.partners_agree(moves, groups.size, a, b, groups[a], groups[b])
  }
}

proof fn fits_no_loop(moves: [Move], entry: LeftOut, run: [Move], max_phrases: Int) {
  require is_ruled_out(moves, entry, max_phrases)
  claim not (is_drill_of(moves, run, entry.move) and length(run) <= 8 * max_phrases)

  if is_drill_of(moves, run, entry.move) and run.find(entry.move) is some(at) {
    runs.loop_is_shared(moves, run, at, at)
  }
}

proof fn is_never_danced(lesson: Lesson, entry: LeftOut, drill: Drill, max_phrases: Int) {
  spec moves = lesson.to_drill + lesson.familiar

  require is_ruled_out(moves, entry, max_phrases), is_short_drill(lesson, drill, max_phrases)

  claim not drill.has(entry.move)

  run = drill.steps.map(step => step.move)
  prove runs.is_loop(moves, run)
  fits_no_loop(moves, entry, run, max_phrases)
}
