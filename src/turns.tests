import ./dance { Beats }
import ./samples { lesson_of, move }

fn aligned_in_order(moves: [Move]) -> List<Int> {
  aligned(Joiner(lesson_of(moves), :fewest_repeats), List.filled_by(moves.size, index => index))
}

test "turns that wait for count 1 keep their order, and one that's on it stays" {
  moves = [8, 4, 16, 8, 4].map(beats => move(0, "a", "a", Beats(beats)))
  expect aligned_in_order(moves) == [0, 1, 4, 2, 3]
}

test "a turn comes earlier if that's when the loop is in its position on count 1" {
  moves = [move(0, "a", "b"), move(1, "b", "b", 4), move(2, "b", "b"), move(3, "b", "a", 4)]

  expect aligned_in_order(moves) == [0, 2, 1, 3]
}

test "a turn doesn't go to count 1 on the other foot, and a change of feet is no turn" {
  (out, back) = (move(0, "a", "a/right", 4), move(2, "a/right", "a", 4))
  expect aligned_in_order([out, move(1, "a/right", "a/right"), back]) == [0, 1, 2]
  expect aligned_in_order([move(0, "a", "a", 4), move(1, "a", "a/right"), back]) == [0, 1, 2]
}
