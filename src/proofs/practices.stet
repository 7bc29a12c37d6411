// Why a move that's left out is in no drill.
part of practices

proof fn fits_no_loop(moves: [Move], entry: LeftOut, run: [Move], max_phrases: Int) {
  require is_ruled_out(moves, entry, max_phrases)
  claim not (is_drill_of(moves, run, entry.move) and length(run) <= 8 * max_phrases)

  if is_drill_of(moves, run, entry.move) and run.find(entry.move) is some(at) {
    runs.loop_is_shared(moves, run, at, at)
  }
}

proof fn is_never_danced(lesson: Lesson, entry: LeftOut, drill: Drill, max_phrases: Int) {
  spec moves = lesson.to_drill + lesson.familiar

  require is_ruled_out(moves, entry, max_phrases), is_short_drill(lesson, drill, max_phrases)

  claim not drill.has(entry.move)

  run = drill.steps.map(step => step.move)
  prove runs.is_loop(moves, run)
  fits_no_loop(moves, entry, run, max_phrases)
}
