// GET /next-move.
import ../main { with_server }
import ./plans { exclude, reasons }
import ./school { School, admin, all_three, ann_and_bo, id_of, move, only_ann, set_up_school }
import ./syllabi { eight_moves, six_moves }

with main

test "the next move is the one that brings a shaky move into the drill" {
  with_server(() => {
    School { ann, bo, .. } = set_up_school(six_moves)
    _ = ann.mark(id_of("Unwind"), "known")
    next = admin().get("/next-move?{ann_and_bo}")
    expect next.text_at("suggestion.move.name") == "Unwind"
    expect next.json_at("suggestion.new_to") == "[{bo.id}]"
    expect next.json_at("suggestion.left_out") == `{"before":1,"after":0}`
    expect next.json_at("suggestion.dead_ends") == `{"before":1,"after":0}`

    _ = bo.mark(id_of("Unwind"), "known")
    expect admin().get("/next-move?{ann_and_bo}").body == `{"suggestion":null}`
  })
}

test "an excluded move is never suggested" {
  with_server(() => {
    _ = set_up_school(eight_moves)
    expect admin().get("/next-move?{all_three}&{exclude("Unwind")}").body == `{"suggestion":null}`
  })
}

test "the counts have an excluded move that's shaky" {
  with_server(() => {
    _ = set_up_school(eight_moves)
    next = admin().get("/next-move?{all_three}&{exclude("Copa")}")
    expect next.text_at("suggestion.move.name") == "Unwind"
    expect next.json_at("suggestion.left_out") == `{"before":3,"after":2}`
  })
}

// ## Freeing a stuck move

// The name of the move that's suggested for Ann, and its counts before and after.
fn suggestion_for_ann(choices: Str = "") -> Text {
  next = admin().get("/next-move?{only_ann}&{choices}")
  counts = ["no_way_back", "left_out", "dead_ends"].map(count => {
    "{count} {next.int_at("suggestion.{count}.before")} to {next.int_at("suggestion.{count}.after")}"
  })

  "{next.text_at("suggestion.move.name")}: {counts.join(", ")}"
}

test "freeing a stuck move comes before joining two loops" {
  with_server(() => {
    _ = set_up_school([
      move("Right turn", "open", "open", shaky: [:ann]),
      move("Left turn", "open", "open", shaky: [:ann]),
      move("Suzie Q", "apart", "apart", shaky: [:ann]),
      move("Side step", "apart", "apart", shaky: [:ann]),
      move("Setenta", "open", "hammerlock", shaky: [:ann]),
      move("Let go", "open", "apart", known: [:ann]),
      move("Pick up", "apart", "open"),
      move("Unwind", "hammerlock", "open"),
    ])

    expect suggestion_for_ann() == "Unwind: no_way_back 1 to 0, left_out 3 to 2, dead_ends 2 to 1"
    expect suggestion_for_ann(exclude("Unwind"))
      == "Pick up: no_way_back 1 to 1, left_out 3 to 1, dead_ends 2 to 1"
  })
}

test "the first step of a way out comes before an unrelated move" {
  with_server(() => {
    ann = set_up_school([
      move("Setenta", "open", "hammerlock", shaky: [:ann]),
      move("Right turn", "open", "open"),
      move("Unwrap", "cuddle", "open"),
      move("Half unwind", "hammerlock", "cuddle"),
    ]).ann

    unchanged = "no_way_back 1 to 1, left_out 1 to 1, dead_ends 1 to 1"
    expect suggestion_for_ann() == "Half unwind: {unchanged}"
    expect suggestion_for_ann(exclude("Unwrap")) == "Right turn: {unchanged}"

    _ = ann.mark(id_of("Half unwind"), "known")
    expect suggestion_for_ann() == "Unwrap: no_way_back 1 to 0, left_out 1 to 0, dead_ends 1 to 0"
  })
}

test "the way out with the fewest moves to learn is taught first" {
  with_server(() => {
    ann = set_up_school([
      move("Setenta", "open", "hammerlock", shaky: [:ann]),
      move("Detour", "hammerlock", "shadow"),
      move("Titanic", "shadow", "cuddle"),
      move("Half unwind", "hammerlock", "cuddle"),
      move("Unwrap", "cuddle", "open"),
    ]).ann

    expect suggestion_for_ann().starts_with("Half unwind:")
    expect suggestion_for_ann(exclude("Half unwind")).starts_with("Detour:")

    _ = ann.mark(id_of("Titanic"), "known")
    expect suggestion_for_ann().starts_with("Detour:")
  })
}

test "a move that the suggestion frees may still be too long for a practice" {
  with_server(() => {
    ann = set_up_school([
      move("Setenta", "open", "hammerlock", shaky: [:ann]),
      move("Long way out", "hammerlock", "open", 64),
    ]).ann

    expect suggestion_for_ann()
      == "Long way out: no_way_back 1 to 0, left_out 1 to 0, dead_ends 1 to 0"

    _ = ann.mark(id_of("Long way out"), "known")
    expect admin().get("/drill?{only_ann}").int_at("phrases") == 9
    practice = ann.client.get("/practice")
    expect reasons(practice) == ["Setenta: too_long"]
    expect practice.int_at("left_out.0.phrases_needed") == 9
  })
}
