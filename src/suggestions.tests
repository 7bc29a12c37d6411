import ./drills
import ./model
import ./practices
import ./samples { large_lesson, lesson_of, move, random_lesson, sparse_lesson }

fn suggested(requested: [Move], familiar: [Move], unfamiliar: [Move]) -> Int? {
  suggest(lesson_of(requested, familiar, unfamiliar), _ => [1]).map(best => best.move.id.value)
}

test "nothing is suggested when there's nothing left to teach" {
  expect suggested([move(1, "a", "b")], [], []) is none
}

test "bringing a shaky move into the drill comes before opening a dead end" {
  familiar = [move(2, "b", "c"), move(3, "c", "b"), move(4, "a", "d")]
  expect suggested([move(1, "a", "b")], familiar, [move(5, "d", "a"), move(6, "c", "a")]) == 6
}

test "then comes a way out of a dead end, on the right foot" {
  unfamiliar = [move(2, "a", "a"), move(3, "b/right", "a"), move(4, "b", "c"), move(5, "b", "a")]
  expect suggested([], [move(1, "a", "b")], unfamiliar) == 5
}

test "a move that the class can get to beats one that it can't" {
  expect suggested([], [move(1, "a", "a")], [move(2, "b", "b"), move(3, "a", "b")]) == 3
}

test "a position is known if one of the class's moves only starts there" {
  lesson = lesson_of([], [move(1, "a", "b")], [move(2, "c", "c"), move(3, "a", "a")])
  best = suggest(lesson, _ => [1])
  expect best is some(found) and found.move.id.value == 3 and found.starts_from_known_position
}

test "a move that can be looped beats one that fewer have to learn" {
  lesson = lesson_of([], [], [move(1, "a", "a/right"), move(2, "a", "a")])
  best = suggest(lesson, option => if option.id.value == 1 { [7] } else { [7, 8] })
  expect best is some(found) and found.move.id.value == 2
}

test "beginners get a move that they can repeat" {
  expect suggested([], [], [move(1, "a", "b"), move(2, "a", "a/right"), move(3, "a", "a")]) == 3
}

test "a tie goes to the move that fewest have to learn, and then to the earliest" {
  lesson = lesson_of([], [], [move(1, "a", "a"), move(2, "a", "a"), move(3, "a", "a")])
  best = suggest(lesson, option => if option.id.value == 1 { [7, 8] } else { [8] })
  expect best is some(found) and found.move.id.value == 2 and found.new_to == [8]
}

// How many moves the drill leaves out as stuck, and how many in all.
fn left_out_after_teaching(lesson: Lesson, taught: [Move]) -> (Int, Int) {
  left_out = drills.plan(lesson_of(lesson.to_drill, lesson.familiar + taught)).left_out
  (left_out.count(entry => entry.reason is :no_way_back), left_out.size)
}

test "teaching the suggestion does what it says, and no other move would do more" {
  lesson = random_lesson(each(0..500))
  best = suggest(lesson, _ => []) else return
  after = (best.no_way_back.after, best.left_out.after)
  expect (best.no_way_back.before, best.left_out.before) == left_out_after_teaching(lesson, [])
  expect after == left_out_after_teaching(lesson, [best.move])
  expect lesson.unfamiliar.all(other => left_out_after_teaching(lesson, [other]) >= after)
}

// The limit is high enough that a move is only missing if it has no way back.
fn missing_from_practice(lesson: Lesson, taught: [Move]) -> Int {
  practice = practices.plan(lesson_of(lesson.to_drill, lesson.familiar + taught), 64, _ => 1)
  expect practice.left_out.all(entry => entry.reason is :no_way_back)
  practice.left_out.size
}

test "no other move would bring more into the practice than the suggestion does" {
  lesson = sparse_lesson(each(0..300))
  best = suggest(lesson, _ => []) else return
  missing = missing_from_practice(lesson, [best.move])
  expect lesson.unfamiliar.all(other => missing_from_practice(lesson, [other]) >= missing)
}

// The one requested move is stuck, so nothing else can have a better claim to be taught.
test "a class that follows the suggestions frees its stuck move in the fewest lessons" {
  drawn = sparse_lesson(each(0..1000))
  stuck = model.stuck_moves(drawn.to_drill, drawn.familiar).first() else return
  var lesson = lesson_of([stuck], drawn.familiar, drawn.unfamiliar)
  for _ in 0..(model.fewest_to_learn(lesson, stuck.end, stuck.start) else return) {
    best = suggest(lesson, learners) else panic("there's a way back to learn")
    lesson.unfamiliar.retain(other => other != best.move)
    lesson.familiar.push(best.move)
  }

  expect drills.plan(lesson).left_out.is_empty()
}

test "a move that's on the way back for two stuck moves beats one that is for one" {
  requested = [move(1, "a", "b"), move(2, "a", "c"), move(3, "a", "d")]
  unfamiliar = [
    move(4, "b", "x"),
    move(5, "x", "a"),
    move(6, "c", "y"),
    move(7, "d", "y"),
    move(8, "y", "a"),
  ]

  expect suggested(requested, [], unfamiliar) == 8
}

test "a known start still comes first, even if it brings nothing in and makes a dead end" {
  expect suggested([move(1, "a", "a")], [], [move(2, "b", "b"), move(3, "a", "c")]) == 3
}

fn learners(option: Move) -> List<Int> { List.filled_by(1 + option.id.value % 3, i => i) }

fn expect_plain_suggestion(lesson: Lesson) {
  plain = model.next_move(lesson, option => learners(option).size)
  in_drill = model.best_loop(lesson.to_drill, lesson.familiar)
  dead_end_count = model.dead_ends_of(lesson.to_drill + lesson.familiar).size
  expect suggest(lesson, learners) == plain.map(best => Suggestion {
    move: best.move,
    new_to: learners(best.move),
    no_way_back: Change {
      before: model.stuck_moves(lesson.to_drill, lesson.familiar).size,
      after: best.stuck,
    },
    left_out: Change {
      before: (lesson.to_drill + lesson.excluded).size - in_drill.size,
      after: best.left_out,
    },
    dead_ends: Change { before: dead_end_count, after: best.dead_ends },
    starts_from_known_position: best.is_near,
    can_be_looped: best.can_be_looped,
  })
}

test "a small class gets the plain version's suggestion" {
  expect_plain_suggestion(random_lesson(each(0..2000)))
}

test "the counts of left-out moves have the excluded ones" {
  lesson = Lesson {
    ..random_lesson(each(0..100)),
    excluded: [move(98, "open", "open"), move(99, "wrap", "open")],
  }

  expect_plain_suggestion(lesson)
}

test "a large class gets the plain version's suggestion" {
  expect_plain_suggestion(large_lesson(each(0..40)))
}

test "a class with much to learn gets the plain version's suggestion" {
  expect_plain_suggestion(sparse_lesson(each(0..1000)))
}
