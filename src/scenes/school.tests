// What the scenes share: the people who call the server, and how a school is set up on it.
import json
import server/scenarios { Reply, TestClient, as_user }
import ../dance { Move }
import ../main { admin_token }

// ## People

pub fn with_token(name: Str, token: Str) -> TestClient {
  as_user(name).with_header("authorization", "Bearer {token}")
}

pub fn admin() -> TestClient { with_token("admin", admin_token) }

pub data Person { id: Int, client: TestClient }

pub fn post_account(name: Str, role: Str = "student") -> Reply {
  admin().post("/accounts", json.object().text("name", name).text("role", role).finish())
}

pub fn add_person(name: Str, role: Str = "student") -> Person {
  id = post_account(name, role).int_at("id")
  Person { id, client: with_token(name, admin().post("/accounts/{id}/token", "").text_at("token")) }
}

pub fn Person.mark(self, move_id: Int, level: Str) -> Reply {
  @client.put("/moves/{move_id}/mark", json.object().text("level", level).finish())
}

// ## Moves

// A position is written "open", which is on the left foot, or "open/right".
fn position_json(position: Str) -> json.Writer {
  (hold, foot) = position.cut('/')
  json.object().text("hold", hold).text("foot", foot else "left")
}

pub fn move_json(name: Str, start: Str, end: Str, beats: Int = 8) -> Text {
  json.object()
    .text("name", name)
    .object("start", position_json(start))
    .object("end", position_json(end))
    .int("beats", beats)
    .finish()
}

// The body that sends a move back as it's shown.
pub fn body_of(move: Move) -> Text {
  (start, end) = (move.start, move.end)
  move_json(move.name, "{start.hold}/{start.foot.name}", "{end.hold}/{end.foot.name}", move.beats)
}

pub fn add_move(name: Str, start: Str, end: Str, beats: Int = 8) -> Int {
  admin().post("/moves", move_json(name, start, end, beats)).int_at("id")
}

// Asks the server for the id of the move that has just this name.
pub fn id_of(name: Str) -> Int {
  moves = json.decode<List<Move>>(admin().get("/moves").json_at("items"))
  (moves.first_where(move => move.name == name) else panic("no move has that name")).id.value
}
