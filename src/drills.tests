import ./model { moves_of }
import ./samples { ids, large_lesson, lesson_of, move, random_lesson, syllabus_lesson }

test "each step says when it begins and why it's there" {
  lesson = lesson_of([move(1, "a", "b", 12), move(2, "a", "c")], [move(3, "b", "a", 4)])
  Plan { drill, left_out } = plan(lesson)
  expect ids(moves_of(drill)) == [1, 3] and drill.beats == 16 and drill.phrases == 2
  expect drill.steps.map(step => (step.phrase, step.count)) == [(1, 1), (2, 5)]
  expect drill.steps[0].purpose is :practice and drill.steps[1].purpose is :link
  expect ids(left_out.map(entry => entry.move)) == [2]
}

test "with nothing to practice, the drill is empty" {
  expect plan(lesson_of([], [move(1, "a", "a")]))
    == Plan { drill: Drill { beats: 0, phrases: 0, steps: [] }, left_out: [] }
}

test "an unfamiliar move is never used to close the loop" {
  Plan { drill, left_out } = plan(lesson_of([move(1, "a", "b")], [], [move(2, "b", "a")]))
  expect drill.steps.is_empty() and left_out[0].reason is :no_way_back
}

test "a drill has every move that can be connected" {
  lesson = random_lesson(each(0..1000))
  moves = moves_of(plan(lesson).drill)
  expect Coverage.of(lesson.to_drill, lesson.familiar).connected
    .all(connected => moves.has(connected))
}

test "a large class's drill is a loop of whole phrases through the plain version's moves" {
  lesson = large_lesson(each(0..200))
  (drill, wanted) = (plan(lesson).drill, model.best_loop(lesson.to_drill, lesson.familiar))
  moves = moves_of(drill)
  expect lesson.to_drill.filter(requested => moves.has(requested)) == wanted
  expect moves.first() == wanted.first()
  model.expect_sound(lesson, drill)
}

test "requested moves are ordered so that they lead into each other" {
  requested = [move(1, "a", "b"), move(2, "c", "a"), move(3, "b", "b"), move(4, "b", "c")]
  drill = plan(lesson_of(requested, [move(5, "b", "a"), move(6, "a", "c")])).drill
  expect ids(moves_of(drill)) == [1, 3, 4, 2]
}

test "no drill has a turn off count 1 that could be on it" {
  seed = each(0..1000)
  for lesson in [random_lesson(seed), syllabus_lesson(seed)] {
    expect model.stray_turns(moves_of(plan(lesson).drill)).is_empty()
  }
}

test "at least 99 in 100 small drills are the best that there is" {
  var drills = 0, shortest = 0
  for seed in 0..5000 {
    lesson = random_lesson(seed)
    wanted = Coverage.of(lesson.to_drill, lesson.familiar).connected
    if wanted.size < 2 { continue }

    drill = plan(lesson).drill
    effort = (drill.steps.count(step => step.purpose is :practice) - wanted.size, drill.beats)
    least = model.least_effort(lesson, wanted)
    expect least <= effort
    drills += 1
    if effort == least { shortest += 1 }
  }

  expect drills > 2000 and 100 * shortest >= 99 * drills
}
