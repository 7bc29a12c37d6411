// GET /drill.
import json
import tasks
import server/scenarios { Reply, kill, start }
import ../drills
import ../main { with_server }
import ./plans { exclude, include, reasons, step_names }
import ./school { School, admin, all_three, ann_and_bo, id_of, move, only_ann, set_up_school }
import ./syllabi { eight_moves, six_moves }

with main

fn requested_json(name: Str, shaky_for: List<Int>, new_to: List<Int>) -> Text {
  json.object()
    .int("move_id", id_of(name))
    .put("shaky_for", shaky_for)
    .put("new_to", new_to)
    .finish()
}

test "the drill loops through the shaky moves, and lists the one that has no way back" {
  with_server(() => {
    School { ann, bo, .. } = set_up_school(six_moves)
    drill = admin().get("/drill?{ann_and_bo}")
    expect step_names(drill) == ["Enchufla", "Dile que no", "Pause"]
    expect drill.int_at("beats") == 24 and drill.int_at("phrases") == 3
    expect drill.int_at("steps.1.phrase") == 2 and drill.int_at("steps.1.count") == 5
    expect drill.text_at("steps.0.purpose") == "practice"
    expect drill.text_at("steps.1.purpose") == "link"

    expect drill.int_at("left_out.size") == 1 and drill.text_at("left_out.0.move.name") == "Setenta"
    expect drill.text_at("left_out.0.reason") == "no_way_back"
    expect drill.int_at("requested.size") == 2
    expect drill.json_at("requested.0")
      == requested_json("Enchufla", shaky_for: [ann.id], new_to: [])
    expect drill.json_at("requested.1")
      == requested_json("Setenta", shaky_for: [ann.id], new_to: [bo.id])
  })
}

test "the drill follows who attends and what they've learned, even after a restart" {
  with_server(() => {
    School { ann, bo, .. } = set_up_school(six_moves)
    expect admin().get("/drill?attendee={bo.id}").body
      == `{"beats":0,"phrases":0,"steps":[],"left_out":[],"requested":[]}`

    _ = ann.mark(id_of("Unwind"), "known")
    expect not step_names(admin().get("/drill?{ann_and_bo}")).has("Setenta")
    expect step_names(admin().get("/drill?{ann_and_bo}&{include("Unwind")}")).has("Setenta")

    _ = bo.mark(id_of("Unwind"), "known")
    kill()
    start([])
    expect step_names(admin().get("/drill?{ann_and_bo}"))
      == ["Enchufla", "Dile que no", "Pause", "Setenta", "Unwind"]
  })
}

test "a drill that's planned while a move is deleted has all of it or none" {
  with_server(() => {
    _ = set_up_school(six_moves)
    (enchufla, before) = (id_of("Enchufla"), admin().get("/drill?{ann_and_bo}").body)
    replies = tasks.map_index(4, i => {
      if i == 1 { admin().delete("/moves/{enchufla}") } else { admin().get("/drill?{ann_and_bo}") }
    })

    after = admin().get("/drill?{ann_and_bo}").body
    expect before != after
      and [0, 2, 3].all(i => replies[i].body == before or replies[i].body == after)
  })
}

test "an excluded move that's shaky is still requested, and is counted as left out" {
  with_server(() => {
    _ = set_up_school(eight_moves)
    drill = admin().get("/drill?{all_three}&{exclude("Copa")}")
    expect step_names(drill) == ["Right turn", "Back to closed", "Basic", "Open break"]
    expect reasons(drill) == ["Copa: excluded", "Suzie Q: separate_loop", "Setenta: no_way_back"]
    expect drill.json_at("requested") == admin().get("/drill?{all_three}").json_at("requested")
    expect admin().get("/drill?{all_three}&{exclude("Copa")}&{exclude("Copa")}").body == drill.body
  })
}

// ## Turns, which a practice places just as /drill does

// Each step, with the phrase and the count that it begins on.
fn timed_steps(drill: Reply) -> List<Text> {
  json.decode<drills.Drill>(drill.body).steps
    .map(step => "{step.move.name} {step.phrase}.{step.count}")
}

fn expect_practice_is_just(drill: Reply) {
  practice = admin().get("/practice?{only_ann}")
  expect practice.int_at("drills.size") == 1
  expect practice.json_at("drills.0.steps") == drill.json_at("steps")
  expect practice.int_at("drills.0.phrases") == drill.int_at("phrases")
}

test "a turn waits for count 1" {
  with_server(() => {
    _ = set_up_school([
      move("Tap", "open", "open", 4, shaky: [:ann]),
      move("Kick", "open", "open", 4, shaky: [:ann]),
      move("Right turn", "open", "open", shaky: [:ann]),
    ])

    drill = admin().get("/drill?{only_ann}")
    expect timed_steps(drill) == ["Tap 1.1", "Kick 1.5", "Right turn 2.1"]
    expect drill.int_at("phrases") == 2
    expect_practice_is_just(drill)
  })
}

test "a turn stays on count 5 if the drill is never in its hold on count 1" {
  with_server(() => {
    _ = set_up_school([
      move("Half break", "closed", "open", 4, shaky: [:ann]),
      move("Right turn", "open", "open", shaky: [:ann]),
      move("Half close", "open", "closed", 4, shaky: [:ann]),
    ])

    drill = admin().get("/drill?{only_ann}")
    expect timed_steps(drill) == ["Half break 1.1", "Right turn 1.5", "Half close 2.5"]
    expect drill.int_at("phrases") == 2
    expect_practice_is_just(drill)
  })
}
