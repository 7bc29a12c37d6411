import ./samples { lesson_of, move }

expect rotated([4, 1, 3], 1) == [1, 3, 4]

// Here 9 is a familiar move, and the last loop can't go along with the one that it repeats.
expect without_spares([[0, 9], [0, 1], [2], [2]], 3) == [[0, 1], [2]]

test "loops are spliced where they meet, for as long as they fit" {
  moves = [move(0, "a", "b"), move(1, "b", "a"), move(2, "a", "a"), move(3, "b", "b")]
  joiner = Joiner(lesson_of(moves), :fewest_beats)
  expect merged(joiner, [[0, 1], [2], [3]], 32) == [[0, 3, 1, 2]]
  expect merged(joiner, [[0, 1], [2], [3]], 31) == [[2], [1, 0, 3]]
  expect merged(joiner, [[0, 1], [2], [3]], 23) == [[3], [2], [0, 1]]
}

test "loops in one hold don't meet if they're on different feet" {
  moves = [move(0, "a", "a"), move(1, "a/right", "a/right")]
  joiner = Joiner(lesson_of(moves), :fewest_beats)
  expect merged(joiner, [[0], [1]], 64).size == 2
}

test "a mark counts once, however often its move is danced" {
  expect most_needed_first([[0, 0, 0], [1]], [1, 2]) == [[1], [0, 0, 0]]
  expect most_needed_first([[0, 1], [0, 2], [3]], [3, 1, 1, 2]) == [[0, 1], [3], [0, 2]]
}

test "a tie ignores the moves that another loop has, even one that has already come" {
  expect most_needed_first([[0, 3], [2], [0, 1]], [0, 5, 1, 1]) == [[0, 1], [2], [0, 3]]
}
