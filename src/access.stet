// Who is calling, and which rows they may reach. A statement takes each table from one of these
// functions, so a handler can't forget whose rows they are.

import error
import json { Json }
import keys
import sql { Row }
import server/auth
import server/http { MaybeStaff, SignedIn, Staff }
import server/row_ids { Id }
import server/tables

// ## Callers

// In order of rank, since the library knows a role by its number.
pub type Role = student | teacher
pub Role is Json
pub Role is Row

pub type Teacher = Staff<Text>

// A migration adds this account, which is the first teacher.
pub const admin_id = 1

data TokenOwner is Row { id: Int, role: Role }

// The admin's token is a setting. Every other is stored, as its hash.
pub fn sign_in(request: http.SignInRequest, admin_token: keys.Key) -> auth.SignIn<Text> {
  proof = auth.verify_key("ADMIN_TOKEN", request.bearer(), admin_token) catch e {
    return auth.key_unavailable(e)
  }

  if proof is not none {
    return auth.by_proof_lookup(proof, _ => :found("{admin_id}", Int(Role.teacher)))
  }

  auth.by_hash(request.bearer(), hash => {
    owner = Accounts.whole().find_by_token<TokenOwner>("token_hash", hash) else return :unknown
    :found("{owner.id}", Int(owner.role))
  })
}

// Whoever asks for a plan.
pub type Asker = teacher(Teacher) | student(SignedIn<Text>)

pub fn Asker.of(caller: MaybeStaff<Text>) -> Asker {
  if caller.staff is some(teacher) { :teacher(teacher) } else { :student(caller.caller) }
}

// Returns whom to plan for, given the attendees that a query names. A plan tells of their marks, so
// a student's is for that student alone, who needn't be named.
pub fn Asker.attendees(self, named: [Int]) -> List<Int> {
  // A teacher's class is just whom they name.
  claim if self is :teacher(_) { succeeds and result == named }

  // A student is refused just when they name someone else, and otherwise attends alone.
  claim if self is :student(student) and student.id.to_int() is some(own_id) {
    succeeds == (every who in named { who == own_id }) and if succeeds { result == [own_id] }
  }

  match self {
    :teacher(_) => named
    :student(student) => {
      own_id = student.id.to_int() else panic("`sign_in` gives an account's id")
      if named.any(who => who != own_id) {
        fail error.forbidden("A student can only ask for their own practice.")
      }

      [own_id]
    }
  }
}

// ## Tables

pub type Accounts {}

Accounts is tables.OfMember {
  name = "account"
  member_column = "id"
}

pub Accounts is row_ids.Table {
  Key = Int
  fn column() -> row_ids.Column { Accounts.whole().ids_in("id") }
}

pub type AccountId = Id<Accounts>

pub fn accounts(teacher: Teacher) -> sql.Writable<Accounts, sql.Everyone> {
  Accounts.whole().for_staff(teacher)
}

pub fn accounts_seen_by(asker: Asker) -> sql.Rows<Accounts> {
  match asker {
    :teacher(teacher) => accounts(teacher).read_only()
    :student(student) => Accounts.readable(student.owner())
  }
}

pub type Moves {}
Moves is tables.Shared { name = "move" }

pub Moves is row_ids.Table {
  Key = Int
  fn column() -> row_ids.Column { Moves.whole().ids_in("id") }
}

// Everyone at the school sees its moves.
pub fn moves() -> sql.Rows<Moves> { Moves.rows().read_only() }

pub fn editable_moves(_: Teacher) -> sql.Writable<Moves, sql.Everyone> { Moves.rows() }

pub type Marks {}

Marks is tables.OfMember {
  name = "mark"
  member_column = "account_id"
}

pub fn own_marks(caller: SignedIn<Text>) -> sql.Writable<Marks> { Marks.writable(caller.owner()) }

// A teacher sees everyone's marks, but can't change them.
pub fn all_marks(teacher: Teacher) -> sql.Rows<Marks> {
  Marks.whole().for_staff(teacher).read_only()
}

pub fn marks_seen_by(asker: Asker) -> sql.Rows<Marks> {
  match asker {
    :teacher(teacher) => all_marks(teacher)
    :student(student) => own_marks(student).read_only()
  }
}
