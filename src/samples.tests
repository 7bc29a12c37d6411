// Moves and lessons for the other tests to share.
import random
import ./dance { Beats, Foot, Move, MoveId, Position }
import ./lessons { Lesson }

// A position is written "open", which is on the left foot, or "open/right".
pub fn at(position: Str) -> Position {
  (hold, foot) = position.cut('/')
  Position { hold, foot: Foot.from_name(foot else "left") else panic("no such foot") }
}

pub fn move(id: Int, start: Str, end: Str, beats: Beats = 8) -> Move {
  Move { id: MoveId(id), name: "Move {id}", start: at(start), end: at(end), beats }
}

pub fn ids(moves: [Move]) -> List<Int> { moves.map(each_move => each_move.id.value) }

pub fn lesson_of(to_drill: [Move], familiar: [Move] = [], unfamiliar: [Move] = []) -> Lesson {
  Lesson { to_drill, familiar, unfamiliar, excluded: [] }
}

// Returns a small lesson with few positions, so that its moves often connect and often don't.
pub fn random_lesson(seed: Int) -> Lesson {
  positions = ["open", "closed", "open/right", "wrap", "wrap/right", "cross"]
  lengths: List<Beats> = [8, 8, 8, 16, 4, 4, 12, 2, 3]
  var rng = random.new(u64(seed)), lesson = lesson_of([])
  position_count = 2 + rng.below(5)
  for id in 1..=1 + rng.below(16) {
    (start, end) = (positions[rng.below(position_count)], positions[rng.below(position_count)])
    added = move(id, start, end, lengths[rng.below(lengths.size)])
    match rng.below(5) {
      0 | 1 if lesson.to_drill.size < 6 => lesson.to_drill.push(added)
      2 => lesson.unfamiliar.push(added)
      else => lesson.familiar.push(added)
    }
  }

  lesson
}

// Returns a lesson of up to 60 moves, which often has several large loops with one-way moves
// between them.
pub fn large_lesson(seed: Int) -> Lesson {
  var rng = random.new(u64(seed)), lesson = lesson_of([])
  position_count = 4 + rng.below(20)
  for id in 1..=10 + rng.below(51) {
    start = rng.below(position_count)
    end = (start + rng.below(5) - 2).floor_mod(position_count)
    added = move(id, numbered(start), numbered(end), 1 + rng.below(24))
    match rng.below(8) {
      0..=3 => lesson.to_drill.push(added)
      4 => lesson.unfamiliar.push(added)
      else => lesson.familiar.push(added)
    }
  }

  lesson
}

// Returns a lesson with as many moves still to learn as not. Some of its requested moves are
// usually stuck, and others are in loops of their own.
pub fn sparse_lesson(seed: Int) -> Lesson {
  var rng = random.new(u64(seed)), lesson = lesson_of([])
  position_count = 3 + rng.below(8)
  for id in 1..=6 + rng.below(19) {
    start = rng.below(position_count)
    end = if rng.below(3) == 0 { start } else { rng.below(position_count) }
    added = move(id, numbered(start), numbered(end))
    match rng.below(6) {
      0 | 1 => lesson.to_drill.push(added)
      2 => lesson.familiar.push(added)
      else => lesson.unfamiliar.push(added)
    }
  }

  lesson
}

fn numbered(position: Int) -> Text { "hold {position / 2}/{Foot.all[position % 2].name}" }

// Returns a class's lesson from a syllabus of 36 moves, most of which last whole phrases and start
// or end in one of the first few positions. A third of them are requested.
pub fn syllabus_lesson(seed: Int) -> Lesson {
  lengths: List<Beats> = [8, 8, 8, 8, 8, 8, 16, 16, 4, 12]
  var rng = random.new(u64(seed)), lesson = lesson_of([])
  for id in 1..=36 {
    (start, end) = (rng.below(1 + rng.below(12)), rng.below(1 + rng.below(12)))
    added = move(id, numbered(start), numbered(end), lengths[rng.below(lengths.size)])
    match id % 6 {
      0 | 3 => lesson.to_drill.push(added)
      1 => lesson.unfamiliar.push(added)
      else => lesson.familiar.push(added)
    }
  }

  lesson
}
