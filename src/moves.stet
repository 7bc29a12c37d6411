// The routes by which teachers record the school's moves.
import error
import json { Json }
import sql { Row }
import server/db { Tx }
import server/http { Created }
import server/verbs { Verbs }
import ./access { Teacher }
import ./dance { Beats, Foot, Move, MoveId, Position }
import ./names { Name }

pub fn add_routes(edit router: http.Router<Text>) { router.change("POST /moves", add_move) }

data MoveRow is Row {
  id: MoveId,
  name: Text,
  start_hold: Text,
  start_foot: Foot,
  end_hold: Text,
  end_foot: Foot,
  beats: Beats,
}

fn MoveRow.move(self) -> Move {
  Move {
    id: @id,
    name: @name,
    start: Position { hold: @start_hold, foot: @start_foot },
    end: Position { hold: @end_hold, foot: @end_foot },
    beats: @beats,
  }
}

data NewPosition is Json { hold: Name, foot: Foot }
data NewMove is Json { name: Name, start: NewPosition, end: NewPosition, beats: Beats }

fn add_move(teacher: Teacher, edit tx: Tx, new: NewMove) -> Created<Move> {
  added = tx.execute_one<MoveRow>("""
    insert into {access.editable_moves(teacher)}
      (name, name_key, start_hold, start_foot, end_hold, end_foot, beats)
    values ({names.tidy(new.name)}, {names.key(new.name)}, {names.key(new.start.hold)},
      {new.start.foot}, {names.key(new.end.hold)}, {new.end.foot}, {new.beats})
    on conflict (name_key) do nothing returning *
    """)
    else fail name_taken()

  Created(added.move())
}

fn name_taken() -> error.Error {
  error.conflict("Another move has that name.", code: "name_taken")
}
