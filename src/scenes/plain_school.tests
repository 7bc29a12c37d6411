// The server against a plain school, after random changes.
import json
import random
import ../dance { Move }
import ../drills
import ../main { with_server }
import ../model
import ../practices
import ../samples
import ../suggestions
import ./school { Person, School, add_person, admin, body_of, set_up_school }

with main

// What the server should have saved. A mark's key is its account's id and then its move's.
data PlainSchool {
  people: List<Person>,
  moves: List<Move> = [],
  levels: Map<(Int, Int), Text> = Map(),
}

// There are few holds, so that the moves often connect.
fn random_move(edit rng: random.Rng, id: Int) -> Move {
  positions = ["open", "open/right", "wrap", "wrap/right"]
  samples.move(id, positions[rng.below(4)], positions[rng.below(4)], 1 + rng.below(16))
}

fn PlainSchool.record_move(edit self, edit rng: random.Rng, id: Int) {
  move = random_move(edit rng, id)
  expect admin().post("/moves", body_of(move)).body == json.encode(move)
  @moves.push(move)
}

// Makes one change, both on the server and here.
fn PlainSchool.change_at_random(edit self, edit rng: random.Rng) {
  (person, index) = (@people[rng.below(@people.size)], rng.below(@moves.size))
  id = @moves[index].id.value
  match rng.below(20) {
    0 => {
      expect admin().delete("/moves/{id}").status() == 204
      @record_move(edit rng, @moves[@moves.size - 1].id.value + 1)
      @moves.remove(index)
      @levels.retain((key, _) => key.1 != id)
    }
    1..=3 => {
      @moves[index] = random_move(edit rng, id)
      expect admin().put("/moves/{id}", body_of(@moves[index])).body == json.encode(@moves[index])
    }
    4 | 5 => {
      status = if @levels.swap_remove((person.id, id)) is none { 404 } else { 204 }
      expect person.client.delete("/moves/{id}/mark").status() == status
    }
    else => {
      level = if rng.below(4) == 0 { "shaky" } else { "known" }
      expect person.mark(id, level).status() == 200
      @levels[(person.id, id)] = level
    }
  }
}

fn PlainSchool.level(self, who: Int, move: Move) -> Text {
  @levels.get((who, move.id.value)) else "none"
}

fn PlainSchool.at_level(self, level: Str, attendees: [Int], move: Move) -> List<Int> {
  attendees.filter(who => @level(who, move) == level)
}

fn PlainSchool.expect_saved(self) {
  expect admin().get("/moves").json_at("items") == json.encode(@moves)
  for person in @people {
    marks = @moves.filter(move => @level(person.id, move) != "none").map(move => {
      json.object().int("move_id", move.id.value).text("level", @level(person.id, move)).finish()
    })

    expect person.client.get("/marks").json_at("items") == "[{marks.join(",")}]"
    expect admin().get("/accounts/{person.id}/marks").json_at("items") == "[{marks.join(",")}]"
  }
}

fn choices_query(included: [Move], excluded: [Move]) -> List<Text> {
  included.map(move => "include={move.id.value}") + excluded.map(move => "exclude={move.id.value}")
}

// The planner has its own tests. This checks what it's given, and that its answers are sent whole.
fn PlainSchool.expect_plans(
  self,
  attendees: [Int],
  included: [Move],
  excluded: [Move],
  max_phrases: practices.MaxPhrases,
) {
  query = (
    attendees.reversed().map(who => "attendee={who}") + choices_query(included, excluded)
  ).join("&")
  requested =
    @moves.filter(move => included.has(move) or not @at_level("shaky", attendees, move).is_empty())
  var lesson = samples.lesson_of([])
  for move in @moves {
    if excluded.has(move) {
      if requested.has(move) { lesson.excluded.push(move) }
    } else if requested.has(move) {
      lesson.to_drill.push(move)
    } else if @at_level("known", attendees, move) == attendees {
      lesson.familiar.push(move)
    } else {
      lesson.unfamiliar.push(move)
    }
  }

  drill = admin().get("/drill?{query}")
  plan = drills.plan(lesson)
  expect json.decode<drills.Drill>(drill.body) == plan.drill
  expect drill.json_at("left_out") == json.encode(plan.left_out)
  expect drill.int_at("requested.size") == requested.size
  for i, move in requested {
    expect drill.int_at("requested.{i}.move_id") == move.id.value
    expect drill.json_at("requested.{i}.shaky_for")
      == json.encode(@at_level("shaky", attendees, move))
    expect drill.json_at("requested.{i}.new_to") == json.encode(@at_level("none", attendees, move))
  }

  practice = admin().get("/practice?{query}&max_phrases={max_phrases}")
  planned = practices.plan(lesson, max_phrases, move => @at_level("shaky", attendees, move).size)
  expect json.decode<practices.Practice>(practice.body) == planned
  expect practice.json_at("requested") == drill.json_at("requested")
  for i, short in planned.drills {
    for (field, level) in [("shaky_for", "shaky"), ("new_to", "none")] {
      watched = attendees.filter(who => short.steps.any(step => @level(who, step.move) == level))
      expect practice.json_at("drills.{i}.{field}") == json.encode(watched)
    }
  }

  found = admin().get("/dead-ends?{query}")
  positions = List.filled_by(found.int_at("items.size"), i => found.json_at("items.{i}.position"))
  plain = model.dead_ends_of(lesson.to_drill + lesson.familiar)
  expect positions.sorted() == plain.keys().map(position => json.encode(position)).sorted()

  suggestion = suggestions.suggest(lesson, move => @at_level("none", attendees, move))
  expect admin().get("/next-move?{query}").json_at("suggestion") == json.encode(suggestion)
}

test "after any changes, the server has the same moves, marks and plans as a plain school" {
  set_time_limit(120s)
  seed = each(0..8)
  with_server(() => {
    var rng = random.new(u64(seed))
    School { ann, bo, .. } = set_up_school([])
    var school = PlainSchool { people: [ann, bo, add_person("celia", "teacher")] }
    for id in 1..=6 { school.record_move(edit rng, id) }
    for _ in 0..15 {
      for _ in 0..4 { school.change_at_random(edit rng) }
      school.expect_saved()
      attendees = rng.sample(school.people.map(person => person.id), 1 + rng.below(3))
      included = rng.sample(school.moves, rng.below(3))
      excluded = rng.sample(school.moves.filter(move => not included.has(move)), rng.below(3))
      school.expect_plans(attendees.sorted(), included, excluded, 1 + rng.below(8))
    }
  })
}

test "after any changes, a student gets what a teacher would get for her, and nothing is saved" {
  set_time_limit(120s)
  seed = each(0..4)
  with_server(() => {
    var rng = random.new(u64(seed))
    School { ann, bo, .. } = set_up_school([])
    var school = PlainSchool { people: [ann, bo] }
    for id in 1..=6 { school.record_move(edit rng, id) }
    for _ in 0..15 {
      for _ in 0..4 { school.change_at_random(edit rng) }
      included = rng.sample(school.moves, rng.below(3))
      excluded = rng.sample(school.moves.filter(move => not included.has(move)), rng.below(3))
      limit = "max_phrases={1 + rng.below(8)}"
      choices = "{limit}&{choices_query(included, excluded).join("&")}"
      for student in school.people {
        practice = student.client.get("/practice?{choices}")
        expect practice.status() == 200
        expect practice.body == admin().get("/practice?{choices}&attendee={student.id}").body
      }

      school.expect_saved()
    }
  })
}
