// GET /dead-ends.
import json
import ../dance { Move }
import ../main { with_server }
import ./plans { exclude, include, reasons }
import ./school { admin, all_three, ann_and_bo, move, only_ann, set_up_school }
import ./syllabi { eight_moves, six_moves }

with main

// Each of Ann's dead ends, with the moves that it's entered by.
fn anns_dead_ends() -> List<Text> {
  found = admin().get("/dead-ends?{only_ann}")
  List.filled_by(found.int_at("items.size"), i => {
    entered_by = json.decode<List<Move>>(found.json_at("items.{i}.entered_by"))
    "{found.text_at("items.{i}.position.hold")}: {entered_by.map(way_in => way_in.name).join(", ")}"
  })
}

test "the dead ends depend on who attends, and on what's included" {
  with_server(() => {
    bo = set_up_school(six_moves).bo
    found = admin().get("/dead-ends?{ann_and_bo}")
    expect found.int_at("items.size") == 1 and found.int_at("items.0.entered_by.size") == 1
    expect found.json_at("items.0.position") == `{"hold":"hammerlock","foot":"left"}`
    expect found.text_at("items.0.entered_by.0.name") == "Setenta"

    expect admin().get("/dead-ends?attendee={bo.id}").int_at("items.size") == 0
    expect admin().get("/dead-ends?{ann_and_bo}&{include("Unwind")}").int_at("items.size") == 0
  })
}

test "a dead end is entered by a change of feet, but not by a move that stays in it" {
  with_server(() => {
    _ = set_up_school([
      move("Wrap", "open", "wrap", known: [:ann]),
      move("Rock", "wrap", "wrap", known: [:ann]),
      move("Tap", "wrap/right", "wrap", known: [:ann]),
    ])

    expect anns_dead_ends() == ["wrap: Wrap, Tap"]
  })
}

test "reasons and dead ends go by the moves that aren't excluded" {
  with_server(() => {
    _ = set_up_school(eight_moves)
    query = "{all_three}&{exclude("Back to closed")}&{exclude("Setenta")}"
    expect reasons(admin().get("/drill?{query}"))
      == ["Suzie Q: separate_loop", "Setenta: excluded", "Basic: separate_loop"]

    found = admin().get("/dead-ends?{query}")
    expect found.int_at("items.size") == 1 and found.int_at("items.0.entered_by.size") == 1
    expect found.json_at("items.0.position") == `{"hold":"open","foot":"left"}`
    expect found.text_at("items.0.entered_by.0.name") == "Open break"

    usual = admin().get("/dead-ends?{all_three}")
    expect usual.int_at("items.size") == 1
      and usual.text_at("items.0.position.hold") == "hammerlock"
  })
}

test "the dead ends, and the ways into each, have the requested moves' first" {
  with_server(() => {
    _ = set_up_school([
      move("Wrap", "open", "cuddle", known: [:ann]),
      move("Hammer", "closed", "hammerlock", known: [:ann]),
      move("Setenta", "open", "hammerlock", shaky: [:ann]),
    ])

    expect anns_dead_ends() == ["hammerlock: Setenta, Hammer", "cuddle: Wrap"]
  })
}

test "two holds that only lead to each other aren't dead ends, though a move into them is stuck" {
  with_server(() => {
    _ = set_up_school([
      move("Setenta", "open", "hammerlock", shaky: [:ann]),
      move("Half unwind", "hammerlock", "cuddle", known: [:ann]),
      move("Rewind", "cuddle", "hammerlock", known: [:ann]),
    ])

    expect anns_dead_ends().is_empty()
    expect reasons(admin().get("/practice?{only_ann}")) == ["Setenta: no_way_back"]
  })
}
