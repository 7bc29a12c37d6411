import ./samples { at, move }

test "a hold with a way in and no way out is a dead end" {
  expect find([move(1, "open", "wrap")]) == [at("wrap")]
  expect find([move(1, "open", "wrap"), move(2, "wrap", "wrap")]) == [at("wrap")]
  expect find([move(1, "open", "wrap"), move(2, "wrap", "open")]).is_empty()
}

test "a hold that's never entered isn't one" {
  expect find([]).is_empty()
  expect find([move(1, "closed", "closed/right"), move(2, "closed/right", "closed")]).is_empty()
}

test "a way out on the other foot only helps if the class can change feet" {
  moves: List<Move> = [move(1, "open", "wrap/right"), move(2, "wrap", "open")]
  expect find(moves) == [at("wrap/right")]
  expect find(moves + [move(3, "wrap/right", "wrap")]).is_empty()
}

test "a change of feet can strand a class in a hold that it could have left" {
  moves = [move(1, "open", "wrap"), move(2, "wrap", "open"), move(3, "wrap", "wrap/right")]
  expect find(moves) == [at("wrap/right")]
}
