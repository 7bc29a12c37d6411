// What the scenes share: the people who call the server, and how a school is set up on it.
import json
import server/scenarios { Reply, TestClient, as_user }
import ../dance { Move }
import ../main { admin_token }

// ## People

pub fn with_token(name: Str, token: Str) -> TestClient {
  as_user(name).with_header("authorization", "Bearer {token}")
}

pub fn admin() -> TestClient { with_token("admin", admin_token) }

pub data Person { id: Int, client: TestClient }

pub fn post_account(name: Str, role: Str = "student") -> Reply {
  admin().post("/accounts", json.object().text("name", name).text("role", role).finish())
}

pub fn add_person(name: Str, role: Str = "student") -> Person {
  id = post_account(name, role).int_at("id")
  Person { id, client: with_token(name, admin().post("/accounts/{id}/token", "").text_at("token")) }
}

pub fn Person.mark(self, move_id: Int, level: Str) -> Reply {
  @client.put("/moves/{move_id}/mark", json.object().text("level", level).finish())
}

// ## Moves

// A position is written "open", which is on the left foot, or "open/right".
fn position_json(position: Str) -> json.Writer {
  (hold, foot) = position.cut('/')
  json.object().text("hold", hold).text("foot", foot else "left")
}

pub fn move_json(name: Str, start: Str, end: Str, beats: Int = 8) -> Text {
  json.object()
    .text("name", name)
    .object("start", position_json(start))
    .object("end", position_json(end))
    .int("beats", beats)
    .finish()
}

// The body that sends a move back as it's shown.
pub fn body_of(shown: Move) -> Text {
  (start, end) = (shown.start, shown.end)
  move_json(shown.name, "{start.hold}/{start.foot.name}", "{end.hold}/{end.foot.name}", shown.beats)
}

pub fn add_move(name: Str, start: Str, end: Str, beats: Int = 8) -> Int {
  added = admin().post("/moves", move_json(name, start, end, beats))
  expect added.status() == 201
  added.int_at("id")
}

// Asks the server for the id of the move that has just this name.
pub fn id_of(name: Str) -> Int {
  moves = json.decode<List<Move>>(admin().get("/moves").json_at("items"))
  (moves.first_where(saved => saved.name == name) else panic("no move has that name")).id.value
}

// ## Setting up a school

// Every school has these students. The admin is account 1.
pub table Student | id: Int {
  ann             | 2
  bo              | 3
  cy              | 4
}

// The queries that name them as the attendees.
pub const only_ann: Text = "attendee={Student.ann.id}"
pub const ann_and_bo: Text = "{only_ann}&attendee={Student.bo.id}"
pub const all_three: Text = "{ann_and_bo}&attendee={Student.cy.id}"

// A move, with the students who mark it.
pub data Entry {
  name: Text,
  start: Text,
  end: Text,
  beats: Int,
  known: List<Student>,
  shaky: List<Student>,
}

pub fn move(
  name: Str,
  start: Str,
  end: Str,
  beats: Int = 8,
  known: [Student] = [],
  shaky: [Student] = [],
) -> Entry {
  Entry { name, start, end, beats, known, shaky }
}

pub data School { ann: Person, bo: Person, cy: Person }

// Adds the students, and records these moves in order, with their marks.
pub fn set_up_school(syllabus: [Entry]) -> School {
  people = Student.all.map(student => add_person(student.name))
  expect people.map(person => person.id) == Student.all.map(student => student.id)
  for entry in syllabus {
    id = add_move(entry.name, entry.start, entry.end, entry.beats)
    for student in entry.known {
      expect people[Int(student)].mark(id, "known").status() == 200
    }

    for student in entry.shaky {
      expect people[Int(student)].mark(id, "shaky").status() == 200
    }
  }

  School { ann: people[0], bo: people[1], cy: people[2] }
}
