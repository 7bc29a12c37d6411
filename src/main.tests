// These tests run the real server beside an empty database, on a simulated network and clock.
import json
import keys { FakeKeys }
import sql
import tasks
import server/db { Schema }
import server/scenarios { Reply, TestClient, anonymous, as_user }
import server/test_db

with scenarios

const admin_token: Str = "the admin's token for tests"

// The test database accepts any client, so its password is empty.
with Keys, KeyChecks =
  FakeKeys.with_keys([("DATABASE_URL", "".bytes), ("ADMIN_TOKEN", admin_token.bytes)])

fn with_server(scene: fn()) { test_db.run(main, database.Migrations.steps, scene) }

fn with_token(name: Str, token: Str) -> TestClient {
  as_user(name).with_header("authorization", "Bearer {token}")
}

fn admin() -> TestClient { with_token("admin", admin_token) }

data Person { id: Int, client: TestClient }

fn add_person(name: Str, role: Str = "student") -> Person {
  body = json.object().text("name", name).text("role", role).finish()
  id = admin().post("/accounts", body).int_at("id")
  Person { id, client: with_token(name, admin().post("/accounts/{id}/token", "").text_at("token")) }
}

// A position is written "open", which is on the left foot, or "open/right".
fn position_json(position: Str) -> json.Writer {
  (hold, foot) = position.cut('/')
  json.object().text("hold", hold).text("foot", foot else "left")
}

fn move_json(name: Str, start: Str, end: Str, beats: Int = 8) -> Text {
  json.object()
    .text("name", name)
    .object("start", position_json(start))
    .object("end", position_json(end))
    .int("beats", beats)
    .finish()
}

fn add_move(name: Str, start: Str, end: Str, beats: Int = 8) -> Int {
  admin().post("/moves", move_json(name, start, end, beats)).int_at("id")
}

// ## Moves

test "a move is recorded with one spelling of each hold" {
  with_server(() => {
    added = admin().post("/moves", move_json(" Dile  que no", "Open ", "CLOSED/right", 12))
    expect added.status() == 201 and added.text_at("name") == "Dile que no"
    expect added.json_at("start") == `{"hold":"open","foot":"left"}`
    expect added.json_at("end") == `{"hold":"closed","foot":"right"}`
    expect added.int_at("beats") == 12
  })
}

test "a move that makes no sense is refused" {
  with_server(() => {
    for body in [
      move_json(" ", "open", "open"),
      move_json("Basic", "", "open"),
      move_json("Basic", "open", "open/both"),
      move_json("Basic", "open", "open", 0),
      move_json("Basic", "open", "open", 257),
      move_json("Ba\u{0}sic", "open", "open"),
    ] {
      expect admin().post("/moves", body).status() == 400
    }

    expect anonymous().post("/moves", move_json("Basic", "open", "open")).status() == 401
  })
}

test "when a name is recorded twice at once, only one move gets it" {
  with_server(() => {
    spellings = ["Setenta", "SETENTA"]
    statuses = tasks.map_index(2, i => {
      admin().post("/moves", move_json(spellings[i], "open", "open")).status()
    })

    expect statuses.sorted() == [201, 409]
  })
}

test "a move can be listed, corrected and deleted" {
  with_server(() => {
    (basic, setenta) = (add_move("Basic", "closed", "closed"), add_move("Setenta", "open", "open"))
    corrected = admin().put("/moves/{setenta}", move_json("setenta", "Two hands", "wrap/right", 16))
    expect corrected.body == admin().get("/moves/{setenta}").body
    expect corrected.text_at("name") == "setenta" and corrected.int_at("beats") == 16
    expect corrected.json_at("start") == `{"hold":"two hands","foot":"left"}`
    expect corrected.json_at("end") == `{"hold":"wrap","foot":"right"}`
    expect admin().put("/moves/{setenta}", move_json("basic", "open", "open")).text_at("code")
      == "name_taken"
    expect admin().get("/moves").text_at("items.0.name") == "Basic"

    expect admin().delete("/moves/{basic}").status() == 204
    expect admin().get("/moves").int_at("items.size") == 1
    expect admin().get("/moves/{basic}").status() == 404
    expect admin().put("/moves/{basic}", move_json("Basic", "open", "open")).status() == 404
    expect admin().delete("/moves/{basic}").status() == 404
  })
}

test "when there's room for one more move, only one of three at once gets it" {
  all_but_one: Sql = """
    insert into move (name, name_key, start_hold, start_foot, end_hold, end_foot, beats)
    select n, n, 'open', 'left', 'open', 'left', 8 from generate_series(1, 499) n
    """
  test_db.run(main, database.Migrations.steps, inserts: [all_but_one], () => {
    statuses = tasks.map_index(3, i => {
      admin().post("/moves", move_json("Turn {i}", "open", "open")).status()
    })

    expect statuses.sorted() == [201, 409, 409]
    expect admin().get("/moves").int_at("items.size") == 500
  })
}

// ## Accounts

test "a student sees the moves, and changes neither them nor the accounts" {
  with_server(() => {
    (ann, basic) = (add_person("ann"), add_move("Basic", "closed", "closed"))
    expect ann.client.get("/moves").int_at("items.size") == 1
    expect anonymous().get("/moves").status() == 401

    for reply in [
      ann.client.post("/moves", move_json("Turn", "open", "open")),
      ann.client.put("/moves/{basic}", move_json("Turn", "open", "open")),
      ann.client.delete("/moves/{basic}"),
      ann.client.get("/accounts"),
      ann.client.post("/accounts", `{"name":"bo","role":"teacher"}`),
      ann.client.post("/accounts/{ann.id}/token", ""),
      ann.client.delete("/accounts/{ann.id}"),
    ] {
      expect reply.status() == 403
    }
  })
}

test "a token ends when it's replaced, or its account is deleted" {
  with_server(() => {
    (teacher, ann, bo) =
      (add_person("celia", "teacher").client, add_person("ann"), add_person("bo"))
    expect teacher.post("/accounts/{ann.id}/token", "").status() == 201
    expect teacher.delete("/accounts/{bo.id}").status() == 204
    expect ann.client.get("/moves").status() == 401 and bo.client.get("/moves").status() == 401
    expect teacher.get("/accounts").int_at("items.size") == 3
    expect teacher.post("/accounts/{bo.id}/token", "").status() == 404
  })
}

test "no teacher can take over or delete the admin's account" {
  with_server(() => {
    teacher = add_person("celia", "teacher").client
    expect teacher.post("/accounts/1/token", "").status() == 403
    expect teacher.delete("/accounts/1").status() == 403
  })
}
