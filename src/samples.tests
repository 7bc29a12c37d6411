// Moves for the other tests to share.
import ./dance { Beats, Foot, Move, MoveId, Position }

// A position is written "open", which is on the left foot, or "open/right".
pub fn at(position: Str) -> Position {
  (hold, foot) = position.cut('/')
  Position { hold, foot: Foot.from_name(foot else "left") else panic("no such foot") }
}

pub fn move(id: Int, start: Str, end: Str, beats: Beats = 8) -> Move {
  Move { id: MoveId(id), name: "Move {id}", start: at(start), end: at(end), beats }
}

pub fn ids(moves: [Move]) -> List<Int> { moves.map(each_move => each_move.id.value) }
