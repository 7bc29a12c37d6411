import ./model
import ./samples { large_lesson, sparse_lesson }

fn expect_plain_counts(lesson: Lesson) {
  counts = help_counts(lesson)
  for move in lesson.unfamiliar {
    expect (counts.get(move.id) else 0) == model.help_count(lesson, move)
  }
}

test "each move helps as many stuck moves as the plain version says" {
  expect_plain_counts(sparse_lesson(each(0..500)))
}

test "so does each move of a large class" { expect_plain_counts(large_lesson(each(0..40))) }
