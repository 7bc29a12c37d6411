// The routes by which teachers record the school's moves.
import error
import json { Json }
import sql { Row }
import server/db { Page, Tx }
import server/http { Created, SignedIn }
import server/row
import server/verbs { Verbs }
import ./access { Teacher }
import ./dance { Beats, Foot, Move, MoveId, Position, max_moves }
import ./names { Name }

pub fn add_routes(edit router: http.Router<Text>) {
  router.change("POST /moves", add_move)
  router.query("GET /moves", list_moves)
  router.read("GET /moves/:id", show_move)
  router.change("PUT /moves/:id", correct_move)
  router.change("DELETE /moves/:id", delete_move)
}

data MoveRow is Row {
  id: MoveId,
  name: Text,
  start_hold: Text,
  start_foot: Foot,
  end_hold: Text,
  end_foot: Foot,
  beats: Beats,
}

fn MoveRow.move(self) -> Move {
  Move {
    id: @id,
    name: @name,
    start: Position { hold: @start_hold, foot: @start_foot },
    end: Position { hold: @end_hold, foot: @end_foot },
    beats: @beats,
  }
}

// Returns the school's moves, in the order that they were recorded.
pub fn all(edit tx: Tx) -> List<Move> {
  tx.all<MoveRow>("select * from {access.moves()} order by id").map(stored => stored.move())
}

data MoveList is Json { items: List<Move> }

// The quota keeps this short enough to need no pages.
fn list_moves(_: SignedIn<Text>, edit tx: Tx) -> MoveList { MoveList { items: all(edit tx) } }

fn show_move(_: SignedIn<Text>, id: MoveId) -> Move {
  error.found(db.find<MoveRow>(access.moves(), id)).move()
}

// A move as it was typed.
data SentMove is Json { name: Text, start: Position, end: Position, beats: Beats }

// A move that's been checked and tidied, and so is ready to save.
data NewMove { name: Name, start: Position, end: Position, beats: Beats }

fn SentMove.checked(self) -> NewMove {
  NewMove {
    name: names.checked_name("name", @name),
    start: Position { hold: names.checked_hold("start.hold", @start.hold), foot: @start.foot },
    end: Position { hold: names.checked_hold("end.hold", @end.hold), foot: @end.foot },
    beats: @beats,
  }
}

fn add_move(teacher: Teacher, edit tx: Tx, sent: SentMove) -> Created<Move> {
  NewMove { name, start, end, beats } = sent.checked()
  if row.required(tx.one<Int>("select count(*) from {access.moves()}")) >= max_moves {
    fail error.conflict("A school can have {max_moves} moves at most.", code: "too_many_moves")
  }

  refuse_taken(edit tx, name, except: none)
  added = tx.execute_one<MoveRow>("""
    insert into {access.editable_moves(teacher)}
      (name, name_key, start_hold, start_foot, end_hold, end_foot, beats)
    values ({name.shown}, {name.key}, {start.hold}, {start.foot}, {end.hold}, {end.foot}, {beats})
    returning *
    """)

  Created(row.required(added).move())
}

fn correct_move(teacher: Teacher, edit tx: Tx, id: MoveId, sent: SentMove) -> Move {
  NewMove { name, start, end, beats } = sent.checked()
  _ = error.found(tx.find<MoveRow>(access.moves(), id))
  refuse_taken(edit tx, name, except: id)
  corrected = tx.execute_one<MoveRow>("""
    update {access.editable_moves(teacher)}
    set name = {name.shown}, name_key = {name.key}, beats = {beats},
      start_hold = {start.hold}, start_foot = {start.foot},
      end_hold = {end.hold}, end_foot = {end.foot}
    where id = {id} returning *
    """)

  row.required(corrected).move()
}

fn delete_move(teacher: Teacher, edit tx: Tx, id: MoveId) {
  tx.must_change("delete from {access.editable_moves(teacher)} where id = {id}")
}

// Transactions are serializable, so if two race for a name, one is run again and is refused here.
fn refuse_taken(edit tx: Tx, name: Name, except: MoveId?) {
  if is_taken(edit tx, name.key, except) {
    fail error.conflict("Another move has that name.", code: "name_taken")
  }
}

// Moves that were saved under an older rule can share a name. One of them has its key, and may keep
// the name. The rest have stale keys, so once that one has gone, only their names show it's taken.
fn is_taken(edit tx: Tx, name_key: Str, except: MoveId?) -> Bool {
  holder = tx.one<MoveId>("select id from {access.moves()} where name_key = {name_key}")
  if holder is not none { return holder != except }
  all(edit tx).any(move => move.id != except and names.key(move.name) == name_key)
}
