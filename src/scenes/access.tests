// Searches of every route, for one that lets a student see or change another's data, or that
// crashes.
import sql
import server/access_test { Customer }
import server/request_search
import server/scenarios { anonymous }
import server/test_db
import server/two_worlds
import ../main { with_server }
import ./plans { include }
import ./school { Person, School, add_move, add_person, admin, ann_and_bo, id_of, set_up_school }
import ./syllabi { six_moves }

with main

// A student has one mark for each move at most. If they can add no other row, even to one of the
// library's tables, they can't fill the database.
const sizes_of_other_tables: Sql = """
  select query_to_xml(format('select count(*) as %I from %I', tablename, tablename), false, true, '')::text
  from pg_tables where schemaname = 'public' and tablename <> 'mark' order by tablename
  """

// The searches call this once for each student whom they keep apart, all in one school.
fn add_customer(name: Str) -> Customer {
  (student, partner) = (add_person(name), add_person("{name} partner"))
  turn = add_move("Turn {name.size} {student.id}", "open", "open")
  _ = (student.mark(turn, "shaky"), partner.mark(turn, "known"))
  Customer {
    people: [student.client],
    staff: [admin()],
    staff_only: [
      "/accounts/*",
      "POST /moves",
      "PUT DELETE /moves/:id",
      "/next-move",
      "/drill",
      "/dead-ends",
    ],
    never_changes: [
      ([student.client], "select * from move"),
      ([student.client], "select id, name, role, token_hash::text from account"),
      ([student.client], "select * from mark where account_id <> {student.id}"),
      ([student.client.with_header("idempotency-key", "k")], sizes_of_other_tables),
    ],
  }
}

// This finds each route by itself, and fails if one student can see or change another's data.
test "each route keeps students apart" {
  set_time_limit(5m)
  access_test.run(
    with_server,
    add_customer,
    [
      :shared_reply("GET /moves"),
      :shared_input("GET /moves/:id", "id"),
      :shared_input("PUT /moves/:id/mark", "id"),
      :shared_input("GET /practice", "include"),
      :shared_input("GET /practice", "exclude"),
    ],
    read_rows: test_db.rows,
  )
}

// Bo calls every route in two worlds that differ only in Ann's mark, and is sent the same in both.
test "a student can't tell whether another has marked a move" {
  set_time_limit(5m)
  level = each("known", "shaky")
  two_worlds.run(with_server, worlds => {
    School { ann, bo, .. } = set_up_school(six_moves)
    unwind = id_of("Unwind")
    _ = worlds.secretly(
      owner: ann.client,
      outsiders: [bo.client, anonymous()],
      () => ann.mark(unwind, level),
    )
    pry(edit worlds, ann, bo)
  })
}

test "a student can't tell whether another knows a move or finds it shaky" {
  set_time_limit(5m)
  two_worlds.run(with_server, worlds => {
    School { ann, bo, .. } = set_up_school(six_moves)
    unwind = id_of("Unwind")
    _ = worlds.secretly_either(
      owner: ann.client,
      outsiders: [bo.client, anonymous()],
      () => ann.mark(unwind, "known"),
      () => ann.mark(unwind, "shaky"),
    )

    pry(edit worlds, ann, bo)
  })
}

// Bo sends the requests that come closest to Ann's mark on Unwind.
fn pry(edit worlds: two_worlds.Worlds, ann: Person, bo: Person) {
  unwind = id_of("Unwind")
  _ = bo.client.delete("/moves/{unwind}/mark")
  _ = bo.mark(unwind, "known")
  _ = bo.client.delete("/moves/{unwind}/mark")
  worlds.also_get([
    "/accounts/{ann.id}/marks",
    "/drill?attendee={ann.id}",
    "/dead-ends?{ann_and_bo}",
    "/next-move?{ann_and_bo}",
    "/practice?{ann_and_bo}",
    "/practice?attendee={ann.id}&{include("Unwind")}",
    "/practice?{include("Unwind")}",
    "/practice?{include("Setenta")}",  // Only Unwind leads back from this one.
  ])
}

test "no run of requests gets a 500" {
  set_time_limit(5m)
  request_search.run(with_server, u8(each(0..12)), add_customer)
}
