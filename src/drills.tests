import ./samples { ids, lesson_of, move, random_lesson }

fn Drill.moves(self) -> List<Move> { @steps.map(step => step.move) }

test "each step says when it begins and why it's there" {
  lesson = lesson_of([move(1, "a", "b", 12), move(2, "a", "c")], [move(3, "b", "a", 4)])
  drill = plan(lesson)
  expect ids(drill.moves()) == [1, 3] and drill.beats == 16 and drill.phrases == 2
  expect drill.steps.map(step => (step.phrase, step.count)) == [(1, 1), (2, 5)]
  expect drill.steps[0].purpose is :practice and drill.steps[1].purpose is :link
  expect ids(drill.left_out.map(entry => entry.move)) == [2]
}

test "with nothing to practice, the drill is empty" {
  drill = plan(lesson_of([], [move(1, "a", "a")]))
  expect drill == Drill { beats: 0, phrases: 0, steps: [], left_out: [] }
}

test "an unfamiliar move is never used to close the loop" {
  drill = plan(lesson_of([move(1, "a", "b")], [], [move(2, "b", "a")]))
  expect drill.steps.is_empty() and drill.left_out[0].reason is :no_way_back
}

// The checks in `plan` panic at a bad loop, so this also shows that the search finds a good one.
test "a drill has every move that can be connected" {
  lesson = random_lesson(each(0..1000))
  moves = plan(lesson).moves()
  expect Coverage.of(lesson).connected.all(connected => moves.has(connected))
}

test "the checks refuse a wrong foot, an open loop and a missing move" {
  lesson = lesson_of([move(1, "a", "b"), move(2, "b", "a"), move(3, "b/right", "a")])
  expect is_loop(steps_of(lesson, [0, 1]))
  expect not is_loop(steps_of(lesson, [0, 2])) and not is_loop(steps_of(lesson, [0, 1, 0]))
  expect not accounts_for(lesson.requested, steps_of(lesson, [0, 1]), [])
}
