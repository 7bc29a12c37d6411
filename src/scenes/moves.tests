// Recording, correcting and deleting moves. spelling.tests has how their names are compared.
import sql
import tasks
import server/scenarios { anonymous }
import ../main { with_saved_rows, with_server }
import ./school { add_move, admin, id_of, move_json }

with main

test "a move is recorded with one spelling of each hold" {
  with_server(() => {
    added = admin().post("/moves", move_json(" Dile  que no", "Open ", "CLOSED/right", 12))
    expect added.status() == 201 and added.text_at("name") == "Dile que no"
    expect added.json_at("start") == `{"hold":"open","foot":"left"}`
    expect added.json_at("end") == `{"hold":"closed","foot":"right"}`
    expect added.int_at("beats") == 12
  })
}

test "a move that makes no sense is refused" {
  with_server(() => {
    for body in [
      move_json(" ", "open", "open"),
      move_json("Basic", "", "open"),
      move_json("Basic", "open", "open/both"),
      move_json("Basic", "open", "open", 0),
      move_json("Basic", "open", "open", 257),
      move_json("Ba\u{0}sic", "open", "open"),
    ] {
      expect admin().post("/moves", body).status() == 400
    }

    expect anonymous().post("/moves", move_json("Basic", "open", "open")).status() == 401
  })
}

test "a move with several faults is refused for its beats, its name, its start and then its end" {
  with_server(() => {
    missing = add_move("Basic", "open", "open") + 1
    for (body, field) in [
      (move_json("", "", "", 0), "beats"),
      (move_json("", "", ""), "name"),
      (move_json("Basic", "", ""), "start.hold"),
      (move_json("Basic", "open", ""), "end.hold"),
    ] {
      for reply in [admin().post("/moves", body), admin().put("/moves/{missing}", body)] {
        expect reply.status() == 400 and reply.text_at("field") == field
      }
    }

    namesake = move_json("Basic", "open", "open")
    added = admin().post("/moves", namesake)
    expect added.status() == 409 and added.text_at("code") == "name_taken"
    expect admin().put("/moves/{missing}", namesake).status() == 404
  })
}

test "when a name is recorded twice at once, only one move gets it" {
  with_server(() => {
    spellings = ["Setenta", "SETENTA"]
    statuses = tasks.map_index(2, i => {
      admin().post("/moves", move_json(spellings[i], "open", "open")).status()
    })

    expect statuses.sorted() == [201, 409]
  })
}

test "a move can be listed, corrected and deleted" {
  with_server(() => {
    (basic, setenta) = (add_move("Basic", "closed", "closed"), add_move("Setenta", "open", "open"))
    corrected = admin().put("/moves/{setenta}", move_json("setenta", "Two hands", "wrap/right", 16))
    expect corrected.body == admin().get("/moves/{setenta}").body
    expect corrected.text_at("name") == "setenta" and corrected.int_at("beats") == 16
    expect corrected.json_at("start") == `{"hold":"two hands","foot":"left"}`
    expect corrected.json_at("end") == `{"hold":"wrap","foot":"right"}`
    expect admin().put("/moves/{setenta}", move_json("basic", "open", "open")).text_at("code")
      == "name_taken"
    expect admin().get("/moves").text_at("items.0.name") == "Basic"

    expect admin().delete("/moves/{basic}").status() == 204
    expect admin().get("/moves").int_at("items.size") == 1
    expect admin().get("/moves/{basic}").status() == 404
    expect admin().put("/moves/{basic}", move_json("Basic", "open", "open")).status() == 404
    expect admin().delete("/moves/{basic}").status() == 404
  })
}

test "a correction is tidied, and takes its new name and frees its old one" {
  with_server(() => {
    id = add_move("Basic", "open", "open")
    corrected = admin().put("/moves/{id}", move_json(" Dile  que no", "Two  Hands", " WRAP"))
    expect corrected.text_at("name") == "Dile que no"
    expect corrected.text_at("start.hold") == "two hands"
      and corrected.text_at("end.hold") == "wrap"
    expect admin().post("/moves", move_json("dile que no", "open", "open")).status() == 409
    expect admin().post("/moves", move_json("Basic", "open", "open")).status() == 201
  })
}

test "a correction saves each foot, whatever it was before" {
  with_server(() => {
    id = add_move("Basic", "open", "wrap")
    for (start, end) in [
      ("right", "left"),
      ("right", "right"),
      ("left", "right"),
      ("left", "left"),
    ] {
      _ = admin().put("/moves/{id}", move_json("Basic", "open/{start}", "wrap/{end}"))
      saved = admin().get("/moves/{id}")
      expect saved.text_at("start.foot") == start and saved.text_at("end.foot") == end
    }
  })
}

// One move fewer than a school can have, each named by its number.
const all_but_one: Sql = """
  insert into move (name, name_key, start_hold, start_foot, end_hold, end_foot, beats)
  select n, n, 'open', 'left', 'open', 'left', 8 from generate_series(1, 499) n
  """

test "a full school refuses any new move, but can still correct or delete one" {
  with_saved_rows(all_but_one, () => {
    basic = add_move("Basic", "open", "open")
    for name in ["Copa", "Basic"] {
      refusal = admin().post("/moves", move_json(name, "open", "open"))
      expect refusal.status() == 409 and refusal.text_at("code") == "too_many_moves"
    }

    expect admin().put("/moves/{basic}", move_json("Basic", "open", "open", 16)).status() == 200
    expect admin().delete("/moves/{id_of("7")}").status() == 204
    expect admin().post("/moves", move_json("Copa", "open", "open")).status() == 201
  })
}

test "when there's room for one more move, only one of three at once gets it" {
  with_saved_rows(all_but_one, () => {
    statuses = tasks.map_index(3, i => {
      admin().post("/moves", move_json("Turn {i}", "open", "open")).status()
    })

    expect statuses.sorted() == [201, 409, 409]
    expect admin().get("/moves").int_at("items.size") == 500
  })
}
