// Loads the class that a planning query asks about.
import error
import server/db { Tx }
import ./access { Asker }
import ./dance { Move }
import ./lessons { Choices, Lesson, MarkedMove }
import ./marks
import ./moves
import ./queries { ClassQuery }

pub data Class { attendees: List<Int>, repertoire: List<MarkedMove>, choices: Choices }

// Reads the accounts, moves and marks as they were at one moment.
pub fn Class.load(asker: Asker, query: ClassQuery) -> Class {
  attendees = query.attendees(asker)
  repertoire = db.snapshot(tx => {
    check_accounts(asker, edit tx, attendees)
    marks.with_marks(asker, edit tx, moves.all(edit tx), attendees)
  })

  choices = query.choices(repertoire)
  Class { attendees, repertoire, choices }
}

fn check_accounts(asker: Asker, edit tx: Tx, attendees: [Int]) {
  accounts = access.accounts_seen_by(asker)
  found = tx.all<Int>("select id from {accounts} where id = any({attendees})")
  if attendees.first_where(who => not found.has(who)) is some(missing) {
    fail error.bad_request("There's no account {missing}.", code: "no_such_attendee")
  }
}

pub fn Class.lesson(self) -> Lesson { Lesson.of(@repertoire, @attendees, @choices) }

pub fn Class.marks_on(self, move: Move) -> read MarkedMove {
  @repertoire.first_where(marked => marked.move.id == move.id) else panic("it's the class's move")
}
