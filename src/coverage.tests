import ./model { can_reach }
import ./samples { ids, large_lesson, move, random_lesson }

fn coverage_of(lesson: Lesson) -> Coverage { Coverage.of(lesson.to_drill, lesson.familiar) }

fn reasons(coverage: Coverage) -> List<(Int, Reason)> {
  coverage.left_out.map(entry => (entry.move.id.value, entry.reason))
}

test "a move that ends on the wrong foot has no way back" {
  coverage = Coverage.of([move(1, "open", "open/right")], [move(2, "open", "open")])
  expect coverage.connected.is_empty() and reasons(coverage) == [(1, :no_way_back)]
  expect coverage.left_out[0].explanation
    == "Nothing that the class can dance leads from open (right foot) back to open (left foot)."
}

test "a move in a separate loop is explained by where it starts" {
  familiar = [move(3, "cross/right", "wrap")]
  coverage = Coverage.of([move(1, "open", "open"), move(2, "wrap", "cross/right")], familiar)
  expect reasons(coverage) == [(2, :separate_loop)]
  expect coverage.left_out[0].explanation
    == "It needs a loop of its own, since the class can't dance both from the drill to wrap (left foot) and back."
}

test "the loop with the most requested moves wins, and a tie goes to the earliest" {
  (open, closed) = (move(1, "open", "open"), move(2, "closed", "closed"))
  one_way = move(9, "open", "closed")
  tied = Coverage.of([open, closed], [one_way])
  expect ids(tied.connected) == [1] and reasons(tied) == [(2, :separate_loop)]

  larger = Coverage.of([open, closed, move(3, "closed", "closed")], [one_way])
  expect ids(larger.connected) == [2, 3] and reasons(larger) == [(1, :separate_loop)]
}

fn can_share_loop(moves: [Move], a: Move, b: Move) -> Bool {
  can_reach(moves, a.end, b.start) and can_reach(moves, b.end, a.start)
}

test "each reason is true, and no loop could have more of the requested moves" {
  lesson = random_lesson(each(0..500))
  (coverage, moves) = (coverage_of(lesson), lesson.to_drill + lesson.familiar)
  expect coverage.connected.size + coverage.left_out.size == lesson.to_drill.size

  for a in coverage.connected {
    expect coverage.connected.all(b => can_share_loop(moves, a, b))
  }

  for entry in coverage.left_out {
    expect (entry.reason is :separate_loop) == can_reach(moves, entry.move.end, entry.move.start)
    expect not coverage.connected.any(other => can_share_loop(moves, entry.move, other))
  }

  for a in lesson.to_drill {
    expect lesson.to_drill.count(b => can_share_loop(moves, a, b)) <= coverage.connected.size
  }
}

test "a large class gets the plain version's loop and reasons" {
  lesson = large_lesson(each(0..200))
  (coverage, moves) = (coverage_of(lesson), lesson.to_drill + lesson.familiar)
  expect coverage.connected == model.best_loop(lesson.to_drill, lesson.familiar)
  expect coverage.left_out.map(entry => entry.move)
    == lesson.to_drill.filter(wanted => not coverage.connected.has(wanted))
  for entry in coverage.left_out {
    expect (entry.reason is :separate_loop) == can_reach(moves, entry.move.end, entry.move.start)
  }
}

test "the large classes often have a large loop beside a separate one" {
  coverages = List.filled_by(200, seed => coverage_of(large_lesson(seed)))
  hard = coverages.count(coverage => {
    coverage.connected.size > 6 and coverage.left_out.any(entry => entry.reason is :separate_loop)
  })

  expect hard >= 20
}
