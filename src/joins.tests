import ./model
import ./samples { ids, large_lesson, lesson_of, move, random_lesson }

// Joins the requested moves in their order, and returns the ids of the loop's moves.
fn joined(requested: [Move], familiar: [Move]) -> List<Int> {
  lesson = lesson_of(requested, familiar)
  moves = lesson.danceable()
  walk = Joiner(lesson, :fewest_repeats).join(List.filled_by(requested.size, i => i))
  ids(walk.map(index => moves[index]))
}

test "moves that already fit need no others" {
  expect joined([], []).is_empty()
  expect joined([move(1, "a", "b", 4), move(2, "b", "a", 12)], [move(3, "a", "a")]) == [1, 2]
}

test "the run with the fewest beats closes the loop" {
  familiar = [move(2, "b", "a", 24), move(3, "b", "c"), move(4, "c", "a"), move(5, "b/right", "a")]
  expect joined([move(1, "a", "b")], familiar) == [1, 3, 4]
}

test "a longer run is taken if it ends the phrase sooner" {
  familiar = [move(2, "b", "a", 4), move(3, "b", "a", 8), move(4, "a", "a", 12)]
  expect joined([move(1, "a", "b")], familiar) == [1, 3]
}

test "the phrase is filled wherever that's cheapest" {
  requested = [move(1, "a", "b", 4), move(2, "b", "a")]
  expect joined(requested, [move(3, "a", "a", 12), move(4, "b", "b", 4)]) == [1, 4, 2]
}

test "a requested move is repeated only if no familiar one will do" {
  expect joined([move(1, "a", "a", 4)], [move(2, "a", "a", 20)]) == [1, 2]
  expect joined([move(1, "a", "a", 4)], [move(2, "a", "a", 8)]) == [1, 1]
  expect joined([move(1, "a", "a", 3)], []) == List.filled(8, 1)
}

test "even 2,000 familiar moves are preferred to one repeat" {
  // Each lap of this ring moves the count on by one, so it takes four to fill the phrase.
  ring =
    List.filled_by(499, i => move(2 + i, "{i}", "{(i + 1) % 499}", if i == 0 { 249 } else { 256 }))
  walk = joined([move(1, "0", "0", 4)], ring)
  expect walk.count(id => id == 1) == 1 and walk.size == 1 + 4 * 499
}

test "the shortest loop repeats a requested move if that saves a phrase" {
  lesson = lesson_of([move(1, "a", "a", 4), move(2, "a", "b")], [move(3, "a", "a", 12)])
  joiner = Joiner(lesson, :fewest_beats)
  expect joiner.shortest_loop(0) == some([0, 0]) and joiner.shortest_loop(1) is none
}

test "each move's shortest loop is as long as the plain version says" {
  seed = each(0..300)
  lesson = if seed < 30 { large_lesson(seed) } else { random_lesson(seed) }
  (joiner, moves) = (Joiner(lesson, :fewest_beats), lesson.danceable())
  for index, wanted in moves {
    beats = joiner.shortest_loop(index).map(walk => walk.sum(step => Int(moves[step].beats)))
    expect beats == model.fewest_phrases(moves, wanted).map(phrases => 8 * phrases)
  }
}
