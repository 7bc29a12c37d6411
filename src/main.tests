// These tests run the real server beside an empty database, on a simulated network and clock.
import json
import keys { FakeKeys }
import tasks
import server/db { Schema }
import server/scenarios { Reply, TestClient, anonymous, as_user }
import server/test_db

with scenarios

const admin_token: Str = "the admin's token for tests"

// The test database accepts any client, so its password is empty.
with Keys, KeyChecks =
  FakeKeys.with_keys([("DATABASE_URL", "".bytes), ("ADMIN_TOKEN", admin_token.bytes)])

fn with_server(scene: fn()) { test_db.run(main, database.Migrations.steps, scene) }

fn with_token(name: Str, token: Str) -> TestClient {
  as_user(name).with_header("authorization", "Bearer {token}")
}

fn admin() -> TestClient { with_token("admin", admin_token) }

// A position is written "open", which is on the left foot, or "open/right".
fn position_json(position: Str) -> json.Writer {
  (hold, foot) = position.cut('/')
  json.object().text("hold", hold).text("foot", foot else "left")
}

fn move_json(name: Str, start: Str, end: Str, beats: Int = 8) -> Text {
  json.object()
    .text("name", name)
    .object("start", position_json(start))
    .object("end", position_json(end))
    .int("beats", beats)
    .finish()
}

// ## Moves

test "a move is recorded with one spelling of each hold" {
  with_server(() => {
    added = admin().post("/moves", move_json(" Dile  que no", "Open ", "CLOSED/right", 12))
    expect added.status() == 201 and added.text_at("name") == "Dile que no"
    expect added.json_at("start") == `{"hold":"open","foot":"left"}`
    expect added.json_at("end") == `{"hold":"closed","foot":"right"}`
    expect added.int_at("beats") == 12
  })
}

test "a move that makes no sense is refused" {
  with_server(() => {
    for body in [
      move_json(" ", "open", "open"),
      move_json("Basic", "", "open"),
      move_json("Basic", "open", "open/both"),
      move_json("Basic", "open", "open", 0),
      move_json("Basic", "open", "open", 257),
      move_json("Ba\u{0}sic", "open", "open"),
    ] {
      expect admin().post("/moves", body).status() == 400
    }

    expect anonymous().post("/moves", move_json("Basic", "open", "open")).status() == 401
  })
}

test "when a name is recorded twice at once, only one move gets it" {
  with_server(() => {
    spellings = ["Setenta", "SETENTA"]
    statuses = tasks.map_index(2, i => {
      admin().post("/moves", move_json(spellings[i], "open", "open")).status()
    })

    expect statuses.sorted() == [201, 409]
  })
}
