// Who is calling, and which rows they may reach. A statement takes each table from one of these
// functions, so a handler can't forget whose rows they are.

import keys
import sql
import server/auth
import server/http { SignedIn, Staff }
import server/row_ids
import server/tables

// ## Callers

// In order of rank, since the library knows a role by its number.
pub type Role = student | teacher

pub type Teacher = Staff<Text>

const admin_id: Str = "1"

// The admin is the first teacher, and their token is a setting.
pub fn sign_in(request: http.SignInRequest, admin_token: keys.Key) -> auth.SignIn<Text> {
  proof = auth.verify_key("ADMIN_TOKEN", request.bearer(), admin_token) catch e {
    return auth.key_unavailable(e)
  }

  auth.by_proof_lookup(proof, _ => :found(copy admin_id, Int(Role.teacher)))
}

// ## Tables

pub type Moves {}
Moves is tables.Shared { name = "move" }

pub Moves is row_ids.Table {
  Key = Int
  fn column() -> row_ids.Column { Moves.whole().ids_in("id") }
}

// Everyone at the school sees its moves.
pub fn moves() -> sql.Rows<Moves> { Moves.rows().read_only() }

pub fn editable_moves(_: Teacher) -> sql.Writable<Moves, sql.Everyone> { Moves.rows() }
