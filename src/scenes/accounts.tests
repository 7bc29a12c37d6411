// Accounts, their tokens, and what a student may not change.
import json
import sql
import server/scenarios { Reply, anonymous }
import ../access { admin_id }
import ../main { with_saved_rows, with_server }
import ./school { School, add_person, admin, id_of, move, move_json, set_up_school, with_token }

with main

fn account_names(page: Reply) -> List<Text> {
  List.filled_by(page.int_at("items.size"), i => page.text_at("items.{i}.name"))
}

test "an account's name is tidied, and can't be blank or have control characters" {
  with_server(() => {
    added = admin().post("/accounts", `{"name":" Ann  Lee ","role":"student"}`)
    expect added.text_at("name") == "Ann Lee"
    expect admin().post("/accounts", `{"name":" ","role":"student"}`).status() == 400
    expect admin().post("/accounts", `{"name":"a\nb","role":"student"}`).status() == 400
  })
}

test "the accounts are listed 200 at a time, in the order that they were added" {
  students = List.filled_by(249, i => "Student {249 - i}")
  rows: Sql = "insert into account (name, role) select unnest({students}::text[]), 'student'"
  with_saved_rows(rows, () => {
    first = admin().get("/accounts")
    expect account_names(first) == ["admin"] + students[..199]

    second = admin().get("/accounts?after={first.text_at("next").percent_encode()}")
    expect account_names(second) == students[199..]
    expect json.parse(second.body).at("next").opt_text() is none
  })
}

test "a student sees the moves, and changes neither them nor the accounts" {
  with_server(() => {
    ann = set_up_school([move("Basic", "closed", "closed")]).ann
    basic = id_of("Basic")
    expect ann.client.get("/moves").int_at("items.size") == 1
    expect anonymous().get("/moves").status() == 401

    for reply in [
      ann.client.post("/moves", move_json("Turn", "open", "open")),
      ann.client.put("/moves/{basic}", move_json("Turn", "open", "open")),
      ann.client.delete("/moves/{basic}"),
      ann.client.get("/accounts"),
      ann.client.post("/accounts", `{"name":"bo","role":"teacher"}`),
      ann.client.post("/accounts/{ann.id}/token", ""),
      ann.client.delete("/accounts/{ann.id}"),
    ] {
      expect reply.status() == 403
    }
  })
}

test "a token ends when it's replaced, or its account is deleted" {
  with_server(() => {
    School { ann, bo, .. } = set_up_school([])
    teacher = add_person("celia", "teacher").client
    expect teacher.post("/accounts/{ann.id}/token", "").status() == 201
    expect teacher.delete("/accounts/{bo.id}").status() == 204
    expect ann.client.get("/moves").status() == 401 and bo.client.get("/moves").status() == 401
    expect account_names(teacher.get("/accounts")) == ["admin", "ann", "cy", "celia"]
    expect teacher.post("/accounts/{bo.id}/token", "").status() == 404
  })
}

test "a token outlasts the teacher who handed it out" {
  with_server(() => {
    (ann, celia) = (set_up_school([]).ann, add_person("celia", "teacher"))
    handed_out = celia.client.post("/accounts/{ann.id}/token", "").text_at("token")
    expect admin().delete("/accounts/{celia.id}").status() == 204
    expect celia.client.get("/marks").status() == 401 and ann.client.get("/marks").status() == 401
    expect with_token("ann", handed_out).get("/marks").status() == 200
  })
}

test "no teacher can take over or delete the admin's account" {
  with_server(() => {
    teacher = add_person("celia", "teacher").client
    expect teacher.post("/accounts/{admin_id}/token", "").status() == 403
    expect teacher.delete("/accounts/{admin_id}").status() == 403
  })
}

// This runs many times, and loses a different reply inside `simulate` each time.
test "a retry adds one account, even if a reply is lost" {
  with_server(() => {
    (retrying, body) =
      (admin().with_header("idempotency-key", "k"), `{"name":"a","role":"student"}`)
    _ = simulate(only: [:lost_reply], () => retrying.post("/accounts", body))
    expect retrying.post("/accounts", body).status() == 201
    expect admin().get("/accounts").int_at("items.size") == 2
  })
}
