import ./samples { ids, move }

fn marked(id: Int, known_by: List<Int>, shaky_for: List<Int>) -> MarkedMove {
  MarkedMove { move: move(id, "open", "open"), known_by, shaky_for }
}

fn repertoire() -> List<MarkedMove> {
  [
    marked(1, [10, 20], [30]),
    marked(2, [10], [20]),
    marked(3, [], [10]),
    marked(4, [10, 30], []),
    marked(5, [], []),
  ]
}

test "only the attendees' marks count" {
  lesson = Lesson.of(repertoire(), [10, 20], Choices {})
  expect ids(lesson.to_drill) == [2, 3] and ids(lesson.familiar) == [1]
  expect ids(lesson.unfamiliar) == [4, 5]
  expect ids(lesson.danceable()) == [2, 3, 1]
}

test "a move that the query includes is requested, whatever its marks" {
  lesson = Lesson.of(repertoire(), [10, 20], Choices { included: [MoveId(5), MoveId(1)] })
  expect ids(lesson.to_drill) == [1, 2, 3, 5] and lesson.familiar.is_empty()
}

test "an excluded move is set aside if it's shaky, and otherwise dropped" {
  choices = Choices { excluded: [MoveId(4), MoveId(2), MoveId(1), MoveId(2)] }
  lesson = Lesson.of(repertoire(), [10, 20], choices)
  expect ids(lesson.excluded) == [2] and ids(lesson.danceable()) == [3]
  expect ids(lesson.unfamiliar) == [5] and ids(lesson.requested()) == [2, 3]
}

test "a newcomer leaves the class with no familiar moves" {
  expect Lesson.of(repertoire(), [10, 20, 40], Choices {}).familiar.is_empty()
  expect marked(2, [10], [20]).new_to([10, 20, 40]) == [40]
}
