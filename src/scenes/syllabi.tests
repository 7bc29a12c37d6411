// The moves and marks that the planning scenes share.
import ./school { Entry, move }

// Ann's Enchufla can be looped, but her Setenta is stuck, since nobody has learned Unwind.
pub const six_moves: List<Entry> = [
  move("Basic", "closed", "closed", known: [:ann, :bo]),
  move("Dile que no", "closed", "open", known: [:ann, :bo]),
  move("Pause", "open", "open", 4, known: [:ann, :bo]),
  move("Enchufla", "open", "closed", 12, known: [:bo], shaky: [:ann]),
  move("Setenta", "open", "hammerlock", shaky: [:ann]),
  move("Unwind", "hammerlock", "open"),
]

// Suzie Q needs a loop of its own, Setenta is stuck, and the other shaky moves share a loop.
pub const eight_moves: List<Entry> = [
  move("Open break", "closed", "open", known: [:ann, :bo, :cy]),
  move("Back to closed", "open", "closed", known: [:ann, :bo, :cy]),
  move("Right turn", "open", "open", known: [:bo, :cy], shaky: [:ann]),
  move("Copa", "open", "open", 16, known: [:ann], shaky: [:bo]),
  move("Suzie Q", "apart", "apart", known: [:ann], shaky: [:bo, :cy]),
  move("Setenta", "open", "hammerlock", known: [:bo, :cy], shaky: [:ann]),
  move("Basic", "closed", "closed", known: [:bo, :cy], shaky: [:ann]),
  move("Unwind", "hammerlock", "open"),
]
