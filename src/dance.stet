// Moves, and the positions that they start and end in.
import json { Json }
import sql { Row }
import server/row_ids { Id }
import ./access { Moves }

// The foot that the leader has free for the next step.
pub type Foot = left | right
pub Foot is Json
pub Foot is Row

// Where a couple is between two moves. Holds are compared exactly, so they're given one spelling as
// they come in.
pub data Position is Json { hold: Text, foot: Foot }

pub Position is Shown {
  fn text(self) -> Text { "{@hold} ({@foot.name} foot)" }
}

// The most moves that a school can record. The time to plan a drill grows as the cube of this.
pub const max_moves = 500

pub const phrase_beats = 8

pub const max_beats = 256
pub type Beats = Int where 1 <= it <= max_beats

pub type MoveId = Id<Moves>
pub data Move is Json { id: MoveId, name: Text, start: Position, end: Position, beats: Beats }

// The positions are columns of the move's own row, so its id covers them.
pub Move is row_ids.Searchable {
  skip start
  skip end
}
