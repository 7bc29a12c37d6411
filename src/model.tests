// Slow, plain versions of the rules in NOTES.md, for the other tests to compare with. They mustn't
// call the code that they check.
import ./dance { Move, Position }
import ./lessons { Lesson }

// Everywhere that some run of these moves, which may be empty, leads to.
fn reached_from(moves: [Move], from: Position) -> List<Position> {
  var reached: List<Position> = [from]
  loop {
    step = moves.first_where(move => reached.has(move.start) and not reached.has(move.end))
      else return reached
    reached.push(step.end)
  }
}

pub fn can_reach(moves: [Move], from: Position, to: Position) -> Bool {
  reached_from(moves, from).has(to)
}

// The requested moves of the loop that has the most of them, or the earliest of those that tie.
pub fn best_loop(requested: [Move], familiar: [Move]) -> List<Move> {
  onward = requested.map(move => reached_from(requested + familiar, move.end))
  var best = List<Move>()
  for i, first in requested {
    var together = List<Move>()
    for j, other in requested {
      if onward[i].has(other.start) and onward[j].has(first.start) { together.push(other) }
    }

    if together.size > best.size { best = together }
  }

  best
}

pub fn dead_ends_of(moves: [Move]) -> Set<Position> {
  var found = Set<Position>()
  for move in moves {
    for position in reached_from(moves, move.start) {
      is_trapped = reached_from(moves, position).all(next => next.hold == position.hold)
      if position.hold != move.start.hold and is_trapped { _ = found.add(position) }
    }
  }

  found
}

// What the class would have if it learned a move.
pub data Prospect { move: Move, left_out: Int, is_near: Bool, dead_ends: Int, can_be_looped: Bool }

fn prospect_of(lesson: Lesson, move: Move) -> Prospect {
  known = lesson.requested + lesson.familiar
  Prospect {
    move,
    left_out: (lesson.requested + lesson.excluded).size
      - best_loop(lesson.requested, lesson.familiar + [move]).size,
    is_near: known.flat_map(other => [other.start, other.end]).has(move.start),
    dead_ends: dead_ends_of(known + [move]).size,
    can_be_looped: can_reach(known, move.end, move.start),
  }
}

fn with_least(options: [Prospect], score: fn(Prospect) -> Int) -> List<Prospect> {
  least = options.map(option => score(option)).min()
  options.filter(option => score(option) == least)
}

pub fn next_move(lesson: Lesson, learner_count: fn(Move) -> Int) -> Prospect? {
  var options = lesson.unfamiliar.map(move => prospect_of(lesson, move))
  options = with_least(options, option => option.left_out)
  options = with_least(options, option => if option.is_near { 0 } else { 1 })
  options = with_least(options, option => option.dead_ends)
  options = with_least(options, option => if option.can_be_looped { 0 } else { 1 })
  options = with_least(options, option => learner_count(option.move))
  options.min_by(option => option.move.id.value)
}

// The fewest phrases of any loop that holds this move. It goes on a beat at a time, noting where
// the class could be on each.
pub fn fewest_phrases(moves: [Move], move: Move) -> Int? {
  if not can_reach(moves, move.end, move.start) { return none }

  var arrivals = Map<Int, List<Position>>(), beat = Int(move.beats)
  arrivals[beat] = [move.end]
  loop {
    here = arrivals.swap_remove(beat) else []
    if beat % 8 == 0 and here.has(move.start) { return beat / 8 }
    for next in moves {
      if here.has(next.start) {
        arrivals.get_or_insert(beat + next.beats, []).push_unique(next.end)
      }
    }

    beat += 1
  }
}
