// Setting, seeing and removing marks.
import json
import tasks
import server/test_db
import ../main { with_server }
import ./school { Entry, Person, School, admin, id_of, move, move_json, set_up_school }

with main

const just_basic: List<Entry> = [move("Basic", "closed", "closed")]

// The `items` of someone who knows this move, and has marked no other.
fn only_known(move_id: Int) -> Text {
  "[{json.object().int("move_id", move_id).text("level", "known").finish()}]"
}

test "a student sets, changes and removes their own marks, which a teacher sees" {
  with_server(() => {
    School { ann, bo, .. } = set_up_school(just_basic)
    basic = id_of("Basic")
    expect ann.mark(basic, "shaky").status() == 200 and ann.mark(basic, "known").status() == 200
    expect ann.mark(basic, "great").status() == 400 and ann.mark(basic + 1, "known").status() == 404

    expect bo.client.get("/marks").int_at("items.size") == 0
    expect bo.client.get("/accounts/{ann.id}/marks").status() == 403
    expect bo.client.delete("/moves/{basic}/mark").status() == 404

    expect ann.client.get("/marks").json_at("items") == only_known(basic)
    expect admin().get("/accounts/{ann.id}/marks").body == ann.client.get("/marks").body
    expect admin().get("/accounts/{bo.id}/marks").int_at("items.size") == 0
    expect admin().get("/accounts/99/marks").status() == 404

    expect ann.client.delete("/moves/{basic}/mark").status() == 204
    expect ann.client.get("/marks").int_at("items.size") == 0
  })
}

test "marks outlast a correction, and go with their move or their student" {
  with_server(() => {
    School { ann, bo, .. } = set_up_school([
      move("Basic", "closed", "closed", known: [:ann, :bo]),
      move("Turn", "open", "open", shaky: [:ann, :bo]),
    ])

    (basic, turn) = (id_of("Basic"), id_of("Turn"))
    _ = admin().put("/moves/{basic}", move_json("Basic step", "closed", "closed"))
    _ = (admin().delete("/moves/{turn}"), admin().delete("/accounts/{bo.id}"))
    expect test_db.rows("select account_id, move_id from mark") == [["{ann.id}", "{basic}"]]
  })
}

test "students mark at once, while one of the moves is deleted" {
  with_server(() => {
    School { ann, bo, cy } = set_up_school(just_basic + [move("Turn", "open", "open")])
    (students, basic, turn) = ([ann, bo, cy], id_of("Basic"), id_of("Turn"))
    statuses = tasks.map_index(7, i => match i {
      0..=2 => students[i].mark(basic, "known").status()
      3 => admin().delete("/moves/{turn}").status()
      else => students[i - 4].mark(turn, "shaky").status()
    })

    expect statuses[..4] == [200, 200, 200, 204]
      and statuses[4..].all(status => status is 200 | 404)
    for student in students {
      expect student.client.get("/marks").json_at("items") == only_known(basic)
    }
  })
}

test "marking one move again and again, each time under a new idempotency key, saves one row" {
  with_server(() => {
    ann = set_up_school(just_basic).ann
    basic = id_of("Basic")
    for n in 0..5 {
      keyed = Person { ..ann, client: ann.client.with_header("idempotency-key", "key {n}") }
      expect keyed.mark(basic, "known").status() == 200
    }

    expect test_db.rows("select count(*) from mark") == [["1"]]
    expect test_db.rows("select count(*) from acted_once") == [["0"]]
  })
}

test "one student's idempotency key doesn't replay her mark to another" {
  with_server(() => {
    School { ann, bo, .. } = set_up_school(just_basic)
    for person in [ann, bo] {
      retrying = Person { ..person, client: person.client.with_header("idempotency-key", "k") }
      level = if person.id == ann.id { "shaky" } else { "known" }
      expect retrying.mark(id_of("Basic"), level).text_at("level") == level
    }
  })
}
