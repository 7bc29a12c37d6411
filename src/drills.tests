import ./dance { Position }
import ./model
import ./samples { ids, large_lesson, lesson_of, move, random_lesson, syllabus_lesson }

fn Drill.moves(self) -> List<Move> { @steps.map(step => step.move) }

test "each step says when it begins and why it's there" {
  lesson = lesson_of([move(1, "a", "b", 12), move(2, "a", "c")], [move(3, "b", "a", 4)])
  drill = plan(lesson)
  expect ids(drill.moves()) == [1, 3] and drill.beats == 16 and drill.phrases == 2
  expect drill.steps.map(step => (step.phrase, step.count)) == [(1, 1), (2, 5)]
  expect drill.steps[0].purpose is :practice and drill.steps[1].purpose is :link
  expect ids(drill.left_out.map(entry => entry.move)) == [2]
}

test "with nothing to practice, the drill is empty" {
  drill = plan(lesson_of([], [move(1, "a", "a")]))
  expect drill == Drill { beats: 0, phrases: 0, steps: [], left_out: [] }
}

test "an unfamiliar move is never used to close the loop" {
  drill = plan(lesson_of([move(1, "a", "b")], [], [move(2, "b", "a")]))
  expect drill.steps.is_empty() and drill.left_out[0].reason is :no_way_back
}

test "a drill has every move that can be connected" {
  lesson = random_lesson(each(0..1000))
  moves = plan(lesson).moves()
  expect Coverage.of(lesson.to_drill, lesson.familiar).connected
    .all(connected => moves.has(connected))
}

test "a large class's drill is a loop of whole phrases through the plain version's moves" {
  lesson = large_lesson(each(0..200))
  (drill, wanted) = (plan(lesson), model.best_loop(lesson.to_drill, lesson.familiar))
  moves = drill.moves()
  expect lesson.to_drill.filter(requested => moves.has(requested)) == wanted
  expect moves.first() == wanted.first()

  var beats = 0
  for i, step in drill.steps {
    expect step.move.end == moves[(i + 1) % moves.size].start
    expect (step.phrase, step.count) == (beats / 8 + 1, beats % 8 + 1)
    beats += step.move.beats
  }

  expect beats == drill.beats and beats == 8 * drill.phrases
}

test "requested moves are ordered so that they lead into each other" {
  requested = [move(1, "a", "b"), move(2, "c", "a"), move(3, "b", "b"), move(4, "b", "c")]
  expect ids(plan(lesson_of(requested, [move(5, "b", "a"), move(6, "a", "c")])).moves())
    == [1, 3, 4, 2]
}

test "no drill has a turn off count 1 that could be on it" {
  seed = each(0..1000)
  for lesson in [random_lesson(seed), syllabus_lesson(seed)] {
    expect model.stray_turns(plan(lesson).moves()).is_empty()
  }
}

// How many times a loop repeats a requested move, and then its beats. Less is better.
type Effort = (Int, Int)

data Progress { position: Position, offset: Int, to_do: List<Int> }

// Finds the best loop through these moves, by trying every move from every state until none helps.
fn least_effort(lesson: Lesson, wanted: [Move]) -> Effort {
  home = wanted[0].start
  start = Progress { position: home, offset: 0, to_do: ids(wanted) }
  var best: Map<Progress, Effort> = Map.of_pairs([(start, (0, 0))]), due = Deque<Progress>()
  due.push_back(start)
  while due.pop_front() is some(now) {
    (repeats, beats) = best.get(now) else panic("it was reached")
    for step in lesson.to_drill + lesson.familiar {
      if step.start != now.position { continue }
      is_repeat = lesson.to_drill.has(step) and not now.to_do.has(step.id.value)
      effort = (if is_repeat { repeats + 1 } else { repeats }, beats + step.beats)
      then = Progress {
        position: step.end,
        offset: (now.offset + step.beats) % 8,
        to_do: now.to_do.filter(id => id != step.id.value),
      }

      if best.get(then) is some(known) and known <= effort { continue }
      best[then] = effort
      due.push_back(then)
    }
  }

  best.get(Progress { position: home, offset: 0, to_do: [] }) else panic("they share a loop")
}

test "at least 99 in 100 small drills are the best that there is" {
  var drills = 0, shortest = 0
  for seed in 0..5000 {
    lesson = random_lesson(seed)
    wanted = Coverage.of(lesson.to_drill, lesson.familiar).connected
    if wanted.size < 2 { continue }

    drill = plan(lesson)
    effort = (drill.steps.count(step => step.purpose is :practice) - wanted.size, drill.beats)
    least = least_effort(lesson, wanted)
    expect least <= effort
    drills += 1
    if effort == least { shortest += 1 }
  }

  expect drills > 2000 and 100 * shortest >= 99 * drills
}
