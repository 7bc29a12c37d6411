// Salsa Practice Loop: an API on Postgres that links a class's shaky moves into a repeating drill.
// Any number of copies can share the database. NOTES.md has the rules that must always hold.

import cores
import keys
import settings
import system
import server/auth
import server/config
import server/db { Db, Tx }
import server/http
import server/owned
import server/tables
import ./access { Role }
import ./accounts
import ./database
import ./marks
import ./moves
import ./tonight

// Only these handlers write to the database.
claim never uses Db.write except [
  accounts.add_account,
  accounts.delete_account,
  accounts.replace_token,
  moves.add_move,
  moves.correct_move,
  moves.delete_move,
  marks.set_mark,
  marks.remove_mark,
]

spec fn is_for_students(route: Str) -> Bool {
  route == "GET /moves"
    or route == "GET /moves/:id"
    or route == "GET /marks"
    or route == "PUT /moves/:id/mark"
    or route == "DELETE /moves/:id/mark"
}

// Every other route is for teachers alone, apart from the health check and the practice, which
// needs a token and is told whether it's a teacher's.
claim before http.Router.adds(_, route, _) {
  route.entry is :staff
    or (route.entry is :credential and is_for_students(route.text))
    or (route.entry is :maybe_staff and route.text == "GET /practice")
    or route.text == "GET /healthz"
}

// The library's staff are the teachers, and never the students.
claim before http.serve(_, _, config) { Int(Role.student) < config.staff_role <= Int(Role.teacher) }

// One account's marks can be written only through `own_marks`, which gives the caller's.
claim before tables.OfMember.writable(member) inside access.own_marks {
  any http.SignedIn<Text>.owner(_) returned caller { caller.id == member.id }
}

// Everyone's marks come only from `all_marks`, which takes a teacher and gives rows to read.
claim before owned.Whole<access.Marks, auth.MemberMarker>.for_staff(_, _) inside access.all_marks {
  true
}

fn add_routes(edit router: http.Router<Text>) {
  accounts.add_routes(edit router)
  moves.add_routes(edit router)
  marks.add_routes(edit router)
  tonight.add_routes(edit router)
  router.health("/healthz", () => true)
}

// HOSTS lists the names that the server answers to, and DATABASE_URL names the database.
fn main() {
  system.private_file_modes()  // so that this machine's other users can't read what it saves
  host = settings.host("HOST") else "127.0.0.1"
  port = settings.port("PORT") else 8080
  admin_token = Keys.get("ADMIN_TOKEN") else fail config.invalid("ADMIN_TOKEN", "it isn't set")
  if not keys.has_min_size(admin_token, 16) {
    fail config.invalid("ADMIN_TOKEN", "it's under 16 bytes, so it could be guessed")
  }

  http_config = http.Config { max_body: 65_536, staff_role: Int(Role.teacher) }

  // Check the settings first, since a migration can't be undone.
  http_config.validate(host)

  // Transactions behave as if they ran one at a time, across all copies of the server. So what a
  // handler has checked is still true when it commits.
  var opened = db.open_from_settings(db.all_serializable())
  opened.migrate<database.Migrations>()

  // Up to four cores serve requests. They share what's created above, and the database's
  // connections. Each has its own copy of anything that's created inside this call.
  cores.each(config.core_count(port), _ => {
    with Db = opened {
      http.serve(
        host,
        port,
        http_config,
        request => access.sign_in(request, admin_token),
        http.json_errors,
        add_routes,
      )
    }
  })
}
