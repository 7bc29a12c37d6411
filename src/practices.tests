import ./model { moves_of }
import ./samples { ids, large_lesson, lesson_of, move, random_lesson, syllabus_lesson }

// Some moves have no marks, as when the query includes them.
fn marks_on(wanted: Move) -> Int { wanted.id.value % 3 }

fn planned(lesson: Lesson, max_phrases: MaxPhrases) -> Practice {
  plan(lesson, max_phrases, marks_on)
}

fn Practice.ids(self) -> List<List<Int>> { @drills.map(drill => ids(moves_of(drill))) }

test "with nothing that can be drilled, there are no drills" {
  expect planned(lesson_of([], [move(1, "a", "a")]), 8) == Practice { drills: [], left_out: [] }
  expect planned(lesson_of([move(1, "a", "b")], [], [move(2, "b", "a")]), 8).drills.is_empty()
}

test "a move that's too long says how many phrases it needs" {
  practice = planned(lesson_of([move(1, "a", "a", 12)]), 2)
  expect practice.drills.is_empty() and practice.left_out[0].phrases_needed == 3
  expect practice.left_out[0].explanation
    == "Even the shortest loop that holds it has more phrases than the limit."
}

test "a move is repeated if that saves a phrase, whether or not a familiar run would fit" {
  lesson = lesson_of([move(1, "a", "a", 4)], [move(2, "a", "a", 20)])
  expect planned(lesson, 3).ids() == [[1, 1]] and planned(lesson, 2).ids() == [[1, 1]]
}

// The requested moves that are in this drill and no other.
fn Practice.own_moves(self, lesson: Lesson, drill: Drill) -> List<Move> {
  lesson.to_drill.filter(wanted => @drills.filter(other => moves_of(other).has(wanted)) == [drill])
}

fn expect_most_needed_first(lesson: Lesson, practice: Practice) {
  own_ids = practice.drills.map(drill => practice.own_moves(lesson, drill)[0].id.value)
  var undrilled = copy lesson.to_drill
  for i, drill in practice.drills {
    needs = practice.drills.map(other => {
      undrilled.filter(wanted => moves_of(other).has(wanted)).sum(wanted => marks_on(wanted))
    })

    for later in i + 1..needs.size {
      expect needs[i] > needs[later] or (needs[i] == needs[later] and own_ids[i] < own_ids[later])
    }

    undrilled.retain(wanted => not moves_of(drill).has(wanted))
  }
}

fn expect_practice(lesson: Lesson, max_phrases: MaxPhrases) {
  practice = planned(lesson, max_phrases)
  for drill in practice.drills {
    model.expect_sound(lesson, drill)
    expect 0 < drill.phrases <= max_phrases
    expect not practice.own_moves(lesson, drill).is_empty()
  }

  for i, a in practice.drills {
    for b in practice.drills[..i] {
      meet = a.steps.any(step => b.steps.any(other => other.move.start == step.move.start))
      expect not meet or a.phrases + b.phrases > max_phrases
    }
  }

  expect_most_needed_first(lesson, practice)

  danced = practice.drills.flat_map(drill => moves_of(drill))
  missing = lesson.to_drill.filter(wanted => not danced.has(wanted))
  expect practice.left_out.map(entry => entry.move) == missing
  for entry in practice.left_out {
    needed = model.fewest_phrases(lesson.to_drill + lesson.familiar, entry.move)
    expect entry.phrases_needed == needed
    expect match needed {
      none => entry.reason is :no_way_back
      some(phrases) => entry.reason is :too_long and phrases > max_phrases
    }
  }

  single_drill = drills.plan(lesson).drill
  if 0 < single_drill.phrases <= max_phrases { expect_no_worse(lesson, practice, single_drill) }
}

// One drill has all of the loop's requested moves, and is that loop or a shorter one.
fn expect_no_worse(lesson: Lesson, practice: Practice, single_drill: Drill) {
  wanted = lesson.to_drill.filter(one => single_drill.steps.any(step => step.move == one))
  drill = practice.drills.first_where(other => wanted.all(one => moves_of(other).has(one)))
    else panic("no drill has all of the loop's requested moves")
  expect drill.steps == single_drill.steps or drill.phrases < single_drill.phrases
  if wanted is [only] {
    expect drill.phrases == model.fewest_phrases(lesson.to_drill + lesson.familiar, only)
  }
}

test "a small class's practice keeps every rule" {
  expect_practice(random_lesson(each(0..400)), each(1, 2, 3, 5, 8))
}

test "a large class's practice keeps every rule" {
  expect_practice(large_lesson(each(0..30)), each(3, 8, 20, 64))
}

test "a separate loop only repeats a move if that saves a phrase" {
  requested = [move(1, "a", "a"), move(2, "b", "b", 4)]
  expect planned(lesson_of(requested, [move(3, "b", "b", 4)]), 8).ids() == [[2, 3], [1]]
  expect planned(lesson_of(requested, [move(3, "b", "b", 12)]), 8).ids() == [[2, 2], [1]]
}

test "moves whose own loops don't meet still share a drill" {
  requested = [
    move(1, "a", "a"),
    move(2, "a", "a"),
    move(3, "a", "a"),
    move(4, "b", "b"),
    move(7, "c", "c"),
  ]
  familiar = [move(5, "b", "c"), move(6, "c", "b")]
  expect planned(lesson_of(requested, familiar), 4).ids()[1..] == [[4, 5, 7, 6]]
}

fn expect_least_practice(lesson: Lesson, max_phrases: MaxPhrases) {
  found = planned(lesson, max_phrases).drills
  expect (found.size, found.sum(drill => drill.phrases))
    == model.least_practice(lesson, max_phrases)
}

test "a small class gets the fewest drills, and then the fewest phrases" {
  max_phrases = each(2, 4, 8, 64)
  for seed in 0..1000 { expect_least_practice(random_lesson(seed), max_phrases) }
}

test "so does a class with 12 requested moves from a syllabus of 36" {
  set_time_limit(120s)
  max_phrases = each(4, 8, 12, 32)
  for seed in 0..100 { expect_least_practice(syllabus_lesson(seed), max_phrases) }
}
