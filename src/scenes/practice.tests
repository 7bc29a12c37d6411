// GET /practice. queries.tests has what it refuses.
import json
import tasks
import server/scenarios { Reply }
import server/test_db
import ../main { with_server }
import ../practices { Practice }
import ./plans { exclude, include, reasons, step_names }
import ./school {
  School, Student, add_move, add_person, admin, all_three, id_of, move, only_ann, set_up_school,
}
import ./syllabi { eight_moves }

with main

// The names of each drill's moves.
fn drill_names(practice: Reply) -> List<Text> {
  json.decode<Practice>(practice.body).drills
    .map(drill => drill.steps.map(step => step.move.name).join(", "))
}

fn phrases_of(practice: Reply) -> List<Int> {
  json.decode<Practice>(practice.body).drills.map(drill => drill.phrases)
}

// The students in a list of account ids.
fn students_at(practice: Reply, path: Str) -> List<Student> {
  json.decode<List<Int>>(practice.json_at(path)).map(
    id => Student.all.first_where(student => student.id == id) else panic("it's no student's id")
  )
}

// ## A class's practice

test "a practice has the loop of /drill, and a drill for a move that needs its own" {
  with_server(() => {
    School { ann, bo, cy } = set_up_school(eight_moves)
    (practice, drill) = (admin().get("/practice?{all_three}"), admin().get("/drill?{all_three}"))
    expect step_names(drill)[0] == "Right turn"
    expect step_names(drill)[1..].sorted() == ["Back to closed", "Basic", "Copa", "Open break"]
    expect practice.json_at("drills.0")
      == `{"beats":48,"phrases":6,"steps":`
        + drill.json_at("steps")
        + ",\"shaky_for\":[{ann.id},{bo.id}],\"new_to\":[{cy.id}]}"
    expect drill_names(practice)[1..] == ["Suzie Q"]
    expect students_at(practice, "drills.1.shaky_for") == [:bo, :cy]
    expect students_at(practice, "drills.1.new_to").is_empty()
    expect reasons(practice) == ["Setenta: no_way_back"]
    expect practice.json_at("left_out.0") == drill.json_at("left_out.1")
    expect practice.json_at("requested") == drill.json_at("requested")
    expect admin().get("/practice?{all_three}&{exclude("Unwind")}").body == practice.body
  })
}

test "a lower limit splits the drills, and leaves out a move that's too long" {
  with_server(() => {
    _ = set_up_school(eight_moves)
    three = admin().get("/practice?{all_three}&max_phrases=3")
    expect drill_names(three) == ["Right turn, Copa", "Suzie Q", "Basic"]
    expect three.int_at("drills.0.phrases") == 3

    one = admin().get("/practice?{all_three}&max_phrases=1")
    expect drill_names(one) == ["Suzie Q", "Right turn", "Basic"]
    expect reasons(one) == ["Copa: too_long", "Setenta: no_way_back"]
    expect one.int_at("left_out.0.phrases_needed") == 2
    expect not one.json_at("left_out.1").contains("phrases_needed")
  })
}

test "a practice goes without its excluded moves" {
  with_server(() => {
    _ = set_up_school(eight_moves)
    no_copa = admin().get("/practice?{all_three}&{exclude("Copa")}")
    expect drill_names(no_copa) == ["Right turn, Back to closed, Basic, Open break", "Suzie Q"]
    expect no_copa.int_at("drills.0.phrases") == 4
    expect students_at(no_copa, "drills.0.shaky_for") == [:ann]
      and students_at(no_copa, "drills.0.new_to").is_empty()
    expect reasons(no_copa) == ["Copa: excluded", "Setenta: no_way_back"]
    expect no_copa.int_at("requested.1.move_id") == id_of("Copa")

    no_link = admin().get("/practice?{all_three}&{exclude("Back to closed")}&{exclude("Setenta")}")
    expect drill_names(no_link) == ["Right turn, Copa", "Suzie Q", "Basic"]
    expect reasons(no_link) == ["Setenta: excluded"]

    only_cy = admin().get("/practice?attendee={Student.cy.id}&{exclude("Suzie Q")}")
    expect only_cy.json_at("drills") == "[]" and reasons(only_cy) == ["Suzie Q: excluded"]
  })
}

test "without the move that fills its phrase, a move needs a longer drill" {
  with_server(() => {
    _ = set_up_school([
      move("Long turn", "closed", "closed", 12, shaky: [:ann]),
      move("Tap", "closed", "closed", 4, known: [:ann]),
    ])
    expect drill_names(admin().get("/practice?{only_ann}&max_phrases=2")) == ["Long turn, Tap"]

    two = admin().get("/practice?{only_ann}&max_phrases=2&{exclude("Tap")}")
    expect drill_names(two).is_empty() and reasons(two) == ["Long turn: too_long"]
    expect two.int_at("left_out.0.phrases_needed") == 3

    three = admin().get("/practice?{only_ann}&max_phrases=3&{exclude("Tap")}")
    expect drill_names(three) == ["Long turn, Long turn"]
    expect three.int_at("drills.0.steps.1.phrase") == 2
      and three.int_at("drills.0.steps.1.count") == 5
  })
}

test "a move's marks only count toward the first drill that has it" {
  with_server(() => {
    _ = set_up_school([
      move("Wrap", "open", "cuddle", shaky: [:ann, :bo, :cy]),
      move("Unwrap", "cuddle", "open", known: [:bo, :cy], shaky: [:ann]),
      move("Spin out", "cuddle", "open", known: [:bo, :cy], shaky: [:ann]),
      move("Suzie Q", "apart", "apart", known: [:ann], shaky: [:bo, :cy]),
    ])

    practice = admin().get("/practice?{all_three}&max_phrases=2")
    expect drill_names(practice) == ["Wrap, Unwrap", "Suzie Q", "Wrap, Spin out"]
    expect reasons(practice).is_empty()
  })
}

test "the limit is 8 phrases unless it's given, and can be 64" {
  with_server(() => {
    _ = set_up_school([
      move("Eight", "a", "a", 64, shaky: [:ann]),
      move("Nine", "b", "b", 72, shaky: [:ann]),
      move("Out", "c", "d", 256, shaky: [:ann]),
      move("In", "d", "c", 256, known: [:ann]),
    ])
    expect drill_names(admin().get("/practice?{only_ann}")) == ["Eight"]
    expect drill_names(admin().get("/practice?{only_ann}&max_phrases=64"))
      == ["Eight", "Nine", "Out, In"]
  })
}

test "a practice repeats a move to be shorter than the loop of /drill, and else keeps that loop" {
  with_server(() => {
    ann = set_up_school([
      move("Tap", "open", "open", 4, shaky: [:ann]),
      move("Long combo", "open", "open", 60, known: [:ann]),
    ]).ann

    (drill, practice) = (admin().get("/drill?{only_ann}"), ann.client.get("/practice"))
    expect drill_names(practice) == ["Tap, Tap"] and phrases_of(practice) == [1]
    expect step_names(drill) == ["Tap", "Long combo"] and drill.int_at("phrases") == 8

    _ = ann.mark(add_move("Kick", "open", "open", 4), "known")
    (new_drill, new_practice) = (admin().get("/drill?{only_ann}"), ann.client.get("/practice"))
    expect drill_names(new_practice) == ["Tap, Kick"] and phrases_of(new_practice) == [1]
    expect step_names(new_drill) == ["Tap", "Kick"] and new_drill.int_at("phrases") == 1
  })
}

// ## A student's own

test "a student who names no attendee gets the practice that a teacher would get for her" {
  with_server(() => {
    ann = set_up_school(eight_moves).ann.client
    practice = ann.get("/practice")
    expect drill_names(practice) == ["Right turn, Back to closed, Basic, Open break"]
    expect phrases_of(practice) == [4]
    expect students_at(practice, "drills.0.shaky_for") == [:ann]
    expect students_at(practice, "drills.0.new_to").is_empty()
    expect reasons(practice) == ["Setenta: no_way_back"]
    expect practice.int_at("requested.size") == 3
    expect [0, 1, 2].map(i => practice.int_at("requested.{i}.move_id"))
      == ["Right turn", "Setenta", "Basic"].map(name => id_of(name))

    expect ann.get("/practice?{only_ann}").body == practice.body
    expect ann.get("/practice?{only_ann}&{only_ann}").body == practice.body
    expect admin().get("/practice?{only_ann}").body == practice.body
  })
}

test "a student sets the limit of her drills" {
  with_server(() => {
    practice = set_up_school(eight_moves).ann.client.get("/practice?max_phrases=2")
    expect drill_names(practice) == ["Right turn", "Basic"] and phrases_of(practice) == [1, 1]
    expect reasons(practice) == ["Setenta: no_way_back"]
  })
}

test "a student includes a move that's new to her and excludes another, and no mark changes" {
  with_server(() => {
    ann = set_up_school(eight_moves).ann.client
    marks = ann.get("/marks").body
    practice = ann.get("/practice?{include("Unwind")}&{exclude("Basic")}")
    expect drill_names(practice) == ["Right turn, Setenta, Unwind"] and phrases_of(practice) == [3]
    expect students_at(practice, "drills.0.shaky_for") == [:ann]
    expect students_at(practice, "drills.0.new_to") == [:ann]
    expect reasons(practice) == ["Basic: excluded"]
    expect ann.get("/marks").body == marks
    expect test_db.rows("select * from mark where move_id = {id_of("Unwind")}").is_empty()
  })
}

test "another student gets his own drills, and is told of a move that's too long" {
  with_server(() => {
    bo = set_up_school(eight_moves).bo.client
    practice = bo.get("/practice")
    expect drill_names(practice) == ["Copa", "Suzie Q"] and phrases_of(practice) == [2, 1]
    expect reasons(practice).is_empty()

    one = bo.get("/practice?max_phrases=1")
    expect drill_names(one) == ["Suzie Q"] and reasons(one) == ["Copa: too_long"]
    expect one.int_at("left_out.0.phrases_needed") == 2
  })
}

test "a student with nothing shaky gets an empty practice" {
  with_server(() => {
    cy = set_up_school(eight_moves).cy
    expect drill_names(cy.client.get("/practice")) == ["Suzie Q"]

    _ = cy.mark(id_of("Suzie Q"), "known")
    for student in [cy, add_person("newcomer")] {
      practice = student.client.get("/practice")
      expect practice.status() == 200
      expect practice.body == `{"drills":[],"left_out":[],"requested":[]}`
    }
  })
}

test "students who ask at once, while one of them marks a move, each get their own practice" {
  with_server(() => {
    School { ann, bo, cy } = set_up_school(eight_moves)
    (students, unwind) = ([ann, bo, cy], id_of("Unwind"))
    before = students.map(student => admin().get("/practice?attendee={student.id}").body)
    replies = tasks.map_index(7, i => {
      if i == 6 { ann.mark(unwind, "known") } else { students[i % 3].client.get("/practice") }
    })

    anns_after = admin().get("/practice?{only_ann}").body
    expect anns_after != before[0]
    for i, reply in replies[..6] {
      expect reply.body == before[i % 3] or (i % 3 == 0 and reply.body == anns_after)
    }
  })
}
