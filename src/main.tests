// These tests run the real server beside an empty database, on a simulated network and clock.
import json
import random
import sql
import tasks
import server/access_test { Customer }
import server/db { Db, Schema }
import server/request_search
import server/scenarios { Reply, TestClient, anonymous, as_user, kill, start }
import server/test_db
import server/two_worlds
import ./dance { Move }
import ./drills
import ./model
import ./practices
import ./samples
import ./scenes/school { Person, add_move, add_person, admin, body_of, move_json, post_account }
import ./suggestions

with main

pub fn with_server(scene: fn()) { test_db.run(main, database.Migrations.steps, scene) }

// Starts the server on a database that has these rows, and has had only the first few migrations if
// `step_count` is given. The server runs the rest.
pub fn with_saved_rows(rows: Sql, step_count: Int = database.Migrations.steps.size, scene: fn()) {
  test_db.run(main, database.Migrations.steps[..step_count], inserts: [rows], scene)
}

// ## Tonight's class

// Ann is account 2, and Bo is account 3. Both know the first three moves. Ann is shaky on the next
// two, of which Bo knows only Enchufla. Nobody has learned the last.
fn set_up_class() -> (Person, Person) {
  (ann, bo) = (add_person("ann"), add_person("bo"))
  for id in [
    add_move("Basic", "closed", "closed"),
    add_move("Dile que no", "closed", "open"),
    add_move("Pause", "open", "open", 4),
  ] {
    _ = (ann.mark(id, "known"), bo.mark(id, "known"))
  }

  enchufla = add_move("Enchufla", "open", "closed", 12)
  _ = (ann.mark(enchufla, "shaky"), bo.mark(enchufla, "known"))
  _ = ann.mark(add_move("Setenta", "open", "hammerlock"), "shaky")
  _ = add_move("Unwind", "hammerlock", "open")
  (ann, bo)
}

const both: Str = "attendee=2&attendee=3"

// ## The server against a plain school

// What the server should have saved. A mark's key is its account's id and then its move's.
data School { people: List<Person>, moves: List<Move> = [], levels: Map<(Int, Int), Text> = Map() }

// There are few holds, so that the moves often connect.
fn random_move(edit rng: random.Rng, id: Int) -> Move {
  positions = ["open", "open/right", "wrap", "wrap/right"]
  samples.move(id, positions[rng.below(4)], positions[rng.below(4)], 1 + rng.below(16))
}

fn School.record_move(edit self, edit rng: random.Rng, id: Int) {
  move = random_move(edit rng, id)
  expect admin().post("/moves", body_of(move)).body == json.encode(move)
  @moves.push(move)
}

// Makes one change, both on the server and here.
fn School.change_at_random(edit self, edit rng: random.Rng) {
  (person, index) = (@people[rng.below(@people.size)], rng.below(@moves.size))
  id = @moves[index].id.value
  match rng.below(20) {
    0 => {
      expect admin().delete("/moves/{id}").status() == 204
      @record_move(edit rng, @moves[@moves.size - 1].id.value + 1)
      @moves.remove(index)
      @levels.retain((key, _) => key.1 != id)
    }
    1..=3 => {
      @moves[index] = random_move(edit rng, id)
      expect admin().put("/moves/{id}", body_of(@moves[index])).body == json.encode(@moves[index])
    }
    4 | 5 => {
      status = if @levels.swap_remove((person.id, id)) is none { 404 } else { 204 }
      expect person.client.delete("/moves/{id}/mark").status() == status
    }
    else => {
      level = if rng.below(4) == 0 { "shaky" } else { "known" }
      expect person.mark(id, level).status() == 200
      @levels[(person.id, id)] = level
    }
  }
}

fn School.level(self, who: Int, move: Move) -> Text {
  @levels.get((who, move.id.value)) else "none"
}

fn School.at_level(self, level: Str, attendees: [Int], move: Move) -> List<Int> {
  attendees.filter(who => @level(who, move) == level)
}

fn School.expect_saved(self) {
  expect admin().get("/moves").json_at("items") == json.encode(@moves)
  for person in @people {
    marks = @moves.filter(move => @level(person.id, move) != "none").map(move => {
      json.object().int("move_id", move.id.value).text("level", @level(person.id, move)).finish()
    })

    expect person.client.get("/marks").json_at("items") == "[{marks.join(",")}]"
    expect admin().get("/accounts/{person.id}/marks").json_at("items") == "[{marks.join(",")}]"
  }
}

fn choices_query(included: [Move], excluded: [Move]) -> List<Text> {
  included.map(move => "include={move.id.value}") + excluded.map(move => "exclude={move.id.value}")
}

// The planner has its own tests. This checks what it's given, and that its answers are sent whole.
fn School.expect_plans(
  self,
  attendees: [Int],
  included: [Move],
  excluded: [Move],
  max_phrases: practices.MaxPhrases,
) {
  query = (
    attendees.reversed().map(who => "attendee={who}") + choices_query(included, excluded)
  ).join("&")
  requested =
    @moves.filter(move => included.has(move) or not @at_level("shaky", attendees, move).is_empty())
  var lesson = samples.lesson_of([])
  for move in @moves {
    if excluded.has(move) {
      if requested.has(move) { lesson.excluded.push(move) }
    } else if requested.has(move) {
      lesson.requested.push(move)
    } else if @at_level("known", attendees, move) == attendees {
      lesson.familiar.push(move)
    } else {
      lesson.unfamiliar.push(move)
    }
  }

  drill = admin().get("/drill?{query}")
  expect json.decode<drills.Drill>(drill.body) == drills.plan(lesson)
  expect drill.int_at("requested.size") == requested.size
  for i, move in requested {
    expect drill.int_at("requested.{i}.move_id") == move.id.value
    expect drill.json_at("requested.{i}.shaky_for")
      == json.encode(@at_level("shaky", attendees, move))
    expect drill.json_at("requested.{i}.new_to") == json.encode(@at_level("none", attendees, move))
  }

  practice = admin().get("/practice?{query}&max_phrases={max_phrases}")
  planned = practices.plan(lesson, max_phrases, move => @at_level("shaky", attendees, move).size)
  expect json.decode<practices.Practice>(practice.body) == planned
  expect practice.json_at("requested") == drill.json_at("requested")
  for i, short in planned.drills {
    for (field, level) in [("shaky_for", "shaky"), ("new_to", "none")] {
      watched = attendees.filter(who => short.steps.any(step => @level(who, step.move) == level))
      expect practice.json_at("drills.{i}.{field}") == json.encode(watched)
    }
  }

  found = admin().get("/dead-ends?{query}")
  positions = List.filled_by(found.int_at("items.size"), i => found.json_at("items.{i}.position"))
  plain = model.dead_ends_of(lesson.requested + lesson.familiar)
  expect positions.sorted() == plain.keys().map(position => json.encode(position)).sorted()

  suggestion = suggestions.suggest(lesson, move => @at_level("none", attendees, move))
  expect admin().get("/next-move?{query}").json_at("suggestion") == json.encode(suggestion)
}

test "after any changes, the server has the same moves, marks and plans as a plain school" {
  set_time_limit(120s)
  seed = each(0..8)
  with_server(() => {
    var rng = random.new(u64(seed))
    var school = School {
      people: [add_person("ann"), add_person("bo"), add_person("cy", "teacher")],
    }

    for id in 1..=6 { school.record_move(edit rng, id) }
    for _ in 0..15 {
      for _ in 0..4 { school.change_at_random(edit rng) }
      school.expect_saved()
      attendees = rng.sample(school.people.map(person => person.id), 1 + rng.below(3))
      included = rng.sample(school.moves, rng.below(3))
      excluded = rng.sample(school.moves.filter(move => not included.has(move)), rng.below(3))
      school.expect_plans(attendees.sorted(), included, excluded, 1 + rng.below(8))
    }
  })
}

test "after any changes, a student gets what a teacher would get for her, and nothing is saved" {
  set_time_limit(120s)
  seed = each(0..4)
  with_server(() => {
    var rng = random.new(u64(seed))
    var school = School { people: [add_person("ann"), add_person("bo")] }
    for id in 1..=6 { school.record_move(edit rng, id) }
    for _ in 0..15 {
      for _ in 0..4 { school.change_at_random(edit rng) }
      included = rng.sample(school.moves, rng.below(3))
      excluded = rng.sample(school.moves.filter(move => not included.has(move)), rng.below(3))
      limit = "max_phrases={1 + rng.below(8)}"
      choices = "{limit}&{choices_query(included, excluded).join("&")}"
      for student in school.people {
        practice = student.client.get("/practice?{choices}")
        expect practice.status() == 200
        expect practice.body == admin().get("/practice?{choices}&attendee={student.id}").body
      }

      school.expect_saved()
    }
  })
}

// ## Access

// A student has one mark for each move at most. If they can add no other row, even to one of the
// library's tables, they can't fill the database.
const sizes_of_other_tables: Sql = """
  select query_to_xml(format('select count(*) as %I from %I', tablename, tablename), false, true, '')::text
  from pg_tables where schemaname = 'public' and tablename <> 'mark' order by tablename
  """

fn set_up_student(name: Str) -> Customer {
  (student, partner) = (add_person(name), add_person("{name} partner"))
  turn = add_move("Turn {name.size} {student.id}", "open", "open")
  _ = (student.mark(turn, "shaky"), partner.mark(turn, "known"))
  Customer {
    people: [student.client],
    staff: [admin()],
    staff_only: [
      "/accounts/*",
      "POST /moves",
      "PUT DELETE /moves/:id",
      "/next-move",
      "/drill",
      "/dead-ends",
    ],
    never_changes: [
      ([student.client], "select * from move"),
      ([student.client], "select id, name, role, token_hash::text from account"),
      ([student.client], "select * from mark where account_id <> {student.id}"),
      ([student.client.with_header("idempotency-key", "k")], sizes_of_other_tables),
    ],
  }
}

// This finds each route by itself, and fails if one student can see or change another's data.
test "each route keeps students apart" {
  set_time_limit(5m)
  access_test.run(
    with_server,
    set_up_student,
    [
      :shared_reply("GET /moves"),
      :shared_input("GET /moves/:id", "id"),
      :shared_input("PUT /moves/:id/mark", "id"),
      :shared_input("GET /practice", "include"),
      :shared_input("GET /practice", "exclude"),
    ],
    read_rows: test_db.rows,
  )
}

// Bo calls every route in two worlds that differ only in Ann's mark, and is sent the same in both.
test "a student can't tell whether another has marked a move" {
  set_time_limit(5m)
  level = each("known", "shaky")
  two_worlds.run(with_server, worlds => {
    (ann, bo) = set_up_class()
    _ = worlds.secretly(
      owner: ann.client,
      outsiders: [bo.client, anonymous()],
      () => ann.mark(6, level),
    )
    pry(edit worlds, ann, bo)
  })
}

test "a student can't tell whether another knows a move or finds it shaky" {
  set_time_limit(5m)
  two_worlds.run(with_server, worlds => {
    (ann, bo) = set_up_class()
    _ = worlds.secretly_either(
      owner: ann.client,
      outsiders: [bo.client, anonymous()],
      () => ann.mark(6, "known"),
      () => ann.mark(6, "shaky"),
    )

    pry(edit worlds, ann, bo)
  })
}

// Bo sends the requests that come closest to Ann's mark on move 6.
fn pry(edit worlds: two_worlds.Worlds, ann: Person, bo: Person) {
  _ = (bo.client.delete("/moves/6/mark"), bo.mark(6, "known"), bo.client.delete("/moves/6/mark"))
  worlds.also_get([
    "/accounts/{ann.id}/marks",
    "/drill?attendee={ann.id}",
    "/dead-ends?{both}",
    "/next-move?{both}",
    "/practice?{both}",
    "/practice?attendee={ann.id}&include=6",
    "/practice?include=6",
    "/practice?include=5",  // Only move 6 leads back from this one.
  ])
}

test "no run of requests gets a 500" {
  set_time_limit(5m)
  request_search.run(with_server, u8(each(0..12)), set_up_student)
}
