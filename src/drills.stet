// Says what a drill is, and builds the one that /drill gives. The claims on `plan` are rules 1 to 4
// of NOTES.md.
part proofs/drills

import json { Json }
import ./coverage { Coverage, LeftOut, is_true }
import ./dance { Move, max_moves, phrase_beats }
import ./joins { Joiner, Walk, beats_of, is_walk, is_whole_loop }
import ./lessons { Lesson }
import ./runs { Run, is_loop, is_turn, share_loop }
import ./turns { is_aligned }

pub type Purpose = practice | link

// The move begins on this count of this phrase. Both start from 1.
pub data Step is Json { phrase: Int, count: Int, purpose: Purpose, move: Move }

pub data Drill is Json { beats: Int, phrases: Int, steps: List<Step> }

// The drill has no steps if none of the requested moves can be looped.
pub data Plan { drill: Drill, left_out: List<LeftOut> }

// Whether the class can dance the drill just as it's written. This is rules 1 and 4 of NOTES.md.
pub spec fn is_sound(lesson: Lesson, drill: Drill) -> Bool {
  is_closed(drill.steps)
    and drill.steps.sum(step => step.move.beats) == drill.beats
    and drill.beats == 8 * drill.phrases
    and are_timed(drill.steps)
    and has_turns_on_one(drill.steps)
    and every step in drill.steps { is_allowed(lesson, step) }
}

// Whether each move starts in the hold and on the foot where the last one ended, even as the loop
// closes.
spec fn is_closed(steps: [Step]) -> Bool {
  (every i in 1..steps.size { steps[i].move.start == steps[i - 1].move.end })
    and if steps.size > 0 { steps[0].move.start == steps[steps.size - 1].move.end }
}

// Whether the move is requested or familiar, as the step says.
spec fn is_allowed(lesson: Lesson, step: Step) -> Bool {
  match step.purpose {
    :practice => lesson.to_drill.has(step.move)
    :link => lesson.familiar.has(step.move)
  }
}

// Whether each step begins just as the earlier ones are over.
spec fn are_timed(steps: [Step]) -> Bool {
  every i, step in steps {
    1 <= step.count <= 8
      and 8 * (step.phrase - 1) + step.count - 1 == steps[..i].sum(earlier => earlier.move.beats)
  }
}

// Whether each turn begins on count 1, if any step begins there on count 1.
spec fn has_turns_on_one(steps: [Step]) -> Bool {
  every turn in steps {
    every other in steps {
      if is_turn(turn.move) and other.move.start == turn.move.start and other.count == 1 {
        turn.count == 1
      }
    }
  }
}

pub spec fn Drill.has(self, move: Move) -> Bool { @steps.any(step => step.move == move) }

pub fn plan(lesson: Lesson) -> Plan {
  require lesson.to_drill.size + lesson.familiar.size <= max_moves
  spec moves = lesson.to_drill + lesson.familiar
  proved require every move in lesson.excluded { not moves.has(move) }

  claim is_sound(lesson, result.drill)

  // A requested move is either danced or listed, and never both.
  claim every move in lesson.requested() {
    result.drill.has(move) != result.left_out.any(entry => entry.move == move)
  }

  // An excluded move is never danced.
  claim every step in result.drill.steps { not lesson.excluded.has(step.move) }

  // Only requested moves are listed. Each reason is true, and no loop joins that move to the drill
  // unless it's excluded.
  claim every entry in result.left_out {
    if entry.reason is :excluded {
      lesson.excluded.has(entry.move)
    } else {
      lesson.to_drill.has(entry.move)
        and entry.reason is :no_way_back | :separate_loop
        and is_true(moves, entry)
        and every step in result.drill.steps { not share_loop(moves, step.move, entry.move) }
    }
  }

  // No other loop has more of the requested moves.
  claim every other: Run {
    if is_loop(moves, other.moves) {
      lesson.to_drill.count(move => other.moves.has(move))
        <= lesson.to_drill.count(move => result.drill.has(move))
    }
  }

  // Every lesson gets a drill.
  claim never panics
  claim terminates

  Coverage { connected, left_out } = Coverage.of(lesson.to_drill, lesson.familiar)
  walk = walk_for(lesson, connected)
  drill = Drill.of(lesson, walk)

  prove every move in connected { drill.has(move) }

  prove every entry in left_out {
    every i, step in drill.steps {
      not share_loop(moves, step.move, entry.move) and step.move != entry.move
    }
  } by {
    stays_apart(moves, walk, i, entry.move)
  }

  prove lesson.to_drill.count(move => connected.has(move))
    == lesson.to_drill.count(move => drill.has(move))

  Plan { drill, left_out: coverage.with_excluded(lesson, left_out) }
}

// Returns the loop through the connected moves, which is empty if there are none.
fn walk_for(lesson: Lesson, connected: [Move]) -> Walk {
  spec moves = lesson.to_drill + lesson.familiar
  proved require moves.size <= max_moves, connected.size <= max_moves
  proved require every a in connected {
    lesson.to_drill.has(a) and every b in connected { share_loop(moves, a, b) }
  }

  claim result.is_empty() == connected.is_empty(), beats_of(moves, result) % 8 == 0
  claim if connected.size > 0 {
    is_walk(moves, result, connected[0].start, connected[0].start)
      and moves[result[0]] == connected[0]
  }

  claim is_aligned(moves, result)
  claim every move in connected {
    any index in result { moves[index] == move }
  }

  claim never panics
  claim terminates

  if connected.is_empty() { return [] }

  indexes = connected.map(move => lesson.to_drill.find(move) else panic("it was requested"))
  walk_through(Joiner(lesson, :fewest_repeats), indexes)
}

// Returns the loop of /drill, given its requested moves and a joiner for the fewest repeats.
pub fn walk_through(joiner: Joiner, wanted: [Int]) -> Walk {
  spec moves = joiner.floor.moves
  proved require joiner.aim is :fewest_repeats, wanted.size > 0, joins.can_join(moves, wanted)
  claim is_whole_loop(moves, result), is_aligned(moves, result), result[0] == wanted[0]
  claim every move in wanted { result.has(move) }

  turns.aligned(joiner, joiner.join(joiner.arrange(wanted)))
}

// `walk` has indexes into the lesson's danceable moves.
pub fn Drill.of(lesson: Lesson, walk: [Int]) -> Drill {
  spec moves = lesson.to_drill + lesson.familiar
  proved require walk.is_empty() or is_whole_loop(moves, walk), is_aligned(moves, walk)
  claim is_sound(lesson, result), result.beats == beats_of(moves, walk)
  claim result.steps.size == walk.size,
    every i, step in result.steps { step.move == moves[walk[i]] }

  steps = steps_of(lesson, walk)
  beats = steps.sum(step => Int(step.move.beats))
  Drill { beats, phrases: beats / phrase_beats, steps }
}

fn steps_of(lesson: Lesson, walk: [Int]) -> List<Step> {
  spec all = lesson.to_drill + lesson.familiar
  proved require every index in walk { 0 <= index < all.size }
  claim result.size == walk.size, every i, step in result { step.move == all[walk[i]] }
  claim result.sum(step => step.move.beats) == beats_of(all, walk), are_timed(result)
  claim every step in result { is_allowed(lesson, step) }
  claim if is_aligned(all, walk) { has_turns_on_one(result) }

  moves = lesson.danceable()
  var steps = List<Step>(), beats = 0
  for done, index in walk {
    invariant steps.size == done and every i, step in steps { step.move == all[walk[i]] }
    invariant beats == steps.sum(step => step.move.beats)
      and beats == beats_of(all, walk[..done])
      and beats <= done * dance.max_beats
    invariant are_timed(steps)
    invariant every i, step in steps { step.count == beats_of(all, walk[..i]) % 8 + 1 }

    steps.push(Step {
      phrase: beats / phrase_beats + 1,
      count: beats % phrase_beats + 1,
      purpose: if index < lesson.to_drill.size { :practice } else { :link },
      move: moves[index],
    })

    beats += moves[index].beats
  }

  steps
}
