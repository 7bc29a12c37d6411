// Students mark which moves they know and which feel shaky. A move that they haven't learned has no
// mark.
import error
import json { Json }
import sql { Row }
import server/db { Tx }
import server/http { SignedIn }
import server/verbs { Verbs }
import ./access { Asker, Teacher }
import ./dance { Move, MoveId }
import ./lessons { MarkedMove }

pub fn add_routes(edit router: http.Router<Text>) {
  // These are safe to repeat as they are. Keeping idempotency keys would let a student add rows
  // without limit.
  router.change("PUT /moves/:id/mark", set_mark, key: :ignored)
  router.change("DELETE /moves/:id/mark", remove_mark, key: :ignored)

  router.read("GET /marks", list_own_marks)
  router.query("GET /accounts/:id/marks", list_marks_of_account)
}

type Level = known | shaky
Level is Json
Level is Row

data NewMark is Json { level: Level }
data Mark is Json, Row { move_id: MoveId, level: Level }
data MarkList is Json { items: List<Mark> }

fn set_mark(caller: SignedIn<Text>, edit tx: Tx, id: MoveId, new: NewMark) -> Mark {
  move_id = error.found(tx.one<MoveId>("select id from {access.moves()} where id = {id}"))
  tx.execute("""
    insert into {access.own_marks(caller)} (move_id, level) values ({move_id}, {new.level})
    on conflict (account_id, move_id) do update set level = excluded.level
    """)

  Mark { move_id, level: new.level }
}

fn remove_mark(caller: SignedIn<Text>, edit tx: Tx, id: MoveId) {
  tx.must_change("delete from {access.own_marks(caller)} where move_id = {id}")
}

fn list_own_marks(caller: SignedIn<Text>) -> MarkList {
  MarkList { items: db.all<Mark>("select * from {access.own_marks(caller)} order by move_id") }
}

fn list_marks_of_account(teacher: Teacher, edit tx: Tx, id: Int) -> MarkList {
  _ = error.found(tx.one<Int>("select id from {access.accounts(teacher)} where id = {id}"))
  marks = access.all_marks(teacher)
  MarkList { items: tx.all<Mark>("select * from {marks} where account_id = {id} order by move_id") }
}

data Markers is Row { move_id: MoveId, level: Level, accounts: List<Int> }

// Returns each of the moves with the marks that these accounts gave it, if the asker may see them.
pub fn with_marks(asker: Asker, edit tx: Tx, moves: [Move], accounts: [Int]) -> List<MarkedMove> {
  rows = tx.all<Markers>("""
    select move_id, level, array_agg(account_id order by account_id) as accounts
    from {access.marks_seen_by(asker)} where account_id = any({accounts}) group by move_id, level
    """)

  markers = Map.of(rows, row => ((row.move_id, row.level), row.accounts))
  moves.map(move => MarkedMove {
    move,
    known_by: markers.get((move.id, Level.known)) else [],
    shaky_for: markers.get((move.id, Level.shaky)) else [],
  })
}
