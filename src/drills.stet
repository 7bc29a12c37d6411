// Builds tonight's drill. The claims on `plan` are rules 1 to 4 of NOTES.md.
part proofs/drills

import json { Json }
import ./coverage { Coverage, LeftOut, is_true }
import ./dance { Move, max_moves, phrase_beats }
import ./joins { Joiner, beats_of, is_walk }
import ./lessons { Lesson }
import ./runs { Run, is_loop, is_turn, share_loop }
import ./turns { is_aligned }

pub type Purpose = practice | link

// The move begins on this count of this phrase. Both start from 1.
pub data Step is Json { phrase: Int, count: Int, purpose: Purpose, move: Move }

// There are no steps if none of the requested moves can be looped.
pub data Drill is Json { beats: Int, phrases: Int, steps: List<Step>, left_out: List<LeftOut> }

pub spec fn is_allowed(lesson: Lesson, step: Step) -> Bool {
  match step.purpose {
    :practice => lesson.to_drill.has(step.move)
    :link => lesson.familiar.has(step.move)
  }
}

// Whether each step begins just as the earlier ones are over.
pub spec fn are_timed(steps: [Step]) -> Bool {
  every i, step in steps {
    1 <= step.count <= 8
      and 8 * (step.phrase - 1) + step.count - 1 == steps[..i].sum(earlier => earlier.move.beats)
  }
}

// Whether each turn begins on count 1, if any step begins there on count 1.
pub spec fn has_turns_on_one(steps: [Step]) -> Bool {
  every turn in steps {
    every other in steps {
      if is_turn(turn.move) and other.move.start == turn.move.start and other.count == 1 {
        turn.count == 1
      }
    }
  }
}

pub fn plan(lesson: Lesson) -> Drill {
  require lesson.to_drill.size + lesson.familiar.size <= max_moves
  spec moves = lesson.to_drill + lesson.familiar
  proved require every move in lesson.excluded { not moves.has(move) }

  // Each move starts in the hold and on the foot where the last one ended, even as the loop closes.
  claim every i in 1..result.steps.size {
    result.steps[i].move.start == result.steps[i - 1].move.end
  }

  claim if result.steps.size > 0 {
    result.steps[0].move.start == result.steps[result.steps.size - 1].move.end
  }

  // The drill is as long as it says, which is a whole number of eight-beat phrases.
  claim result.steps.sum(step => step.move.beats) == result.beats
  claim result.beats == 8 * result.phrases

  // Each step's phrase and count are right.
  claim are_timed(result.steps)

  // No turn is danced across two phrases for no reason.
  claim has_turns_on_one(result.steps)

  // A requested move is either danced or listed, and never both.
  claim every move in lesson.requested() {
    result.steps.any(step => step.move == move) != result.left_out.any(entry => entry.move == move)
  }

  // An excluded move is never danced.
  claim every step in result.steps { not lesson.excluded.has(step.move) }

  // Nobody is led into a move that's neither requested nor familiar.
  claim every step in result.steps { is_allowed(lesson, step) }

  // Only requested moves are listed. Each reason is true, and no loop joins that move to the drill
  // unless it's excluded.
  claim every entry in result.left_out {
    if entry.reason is :excluded {
      lesson.excluded.has(entry.move)
    } else {
      lesson.to_drill.has(entry.move)
        and entry.reason is :no_way_back | :separate_loop
        and is_true(moves, entry)
        and every step in result.steps { not share_loop(moves, step.move, entry.move) }
    }
  }

  // No other loop has more of the requested moves.
  claim every other: Run {
    if is_loop(moves, other.moves) {
      lesson.to_drill.count(move => other.moves.has(move))
        <= lesson.to_drill.count(move => result.steps.any(step => step.move == move))
    }
  }

  // Every lesson gets a drill.
  claim never panics
  claim terminates

  Coverage { connected, left_out } = Coverage.of(lesson.to_drill, lesson.familiar)
  walk = walk_through(lesson, connected)
  steps = steps_of(lesson, walk)
  beats = steps.sum(step => Int(step.move.beats))

  prove every move in connected { steps.any(step => step.move == move) }

  prove every entry in left_out {
    every i, step in steps {
      not share_loop(moves, step.move, entry.move) and step.move != entry.move
    }
  } by {
    stays_apart(moves, walk, i, entry.move)
  }

  prove lesson.to_drill.count(move => connected.has(move))
    == lesson.to_drill.count(move => steps.any(step => step.move == move))

  Drill {
    beats,
    phrases: beats / phrase_beats,
    steps,
    left_out: coverage.with_excluded(lesson, left_out),
  }
}

// Returns the drill's loop through these requested moves, as indexes into the danceable ones.
pub fn walk_through(lesson: Lesson, connected: [Move]) -> List<Int> {
  spec moves = lesson.to_drill + lesson.familiar
  proved require moves.size <= max_moves, connected.size <= max_moves
  proved require every a in connected {
    lesson.to_drill.has(a) and every b in connected { share_loop(moves, a, b) }
  }

  claim result.is_empty() == connected.is_empty(), beats_of(moves, result) % 8 == 0
  claim if connected.size > 0 {
    is_walk(moves, result, connected[0].start, connected[0].start)
      and moves[result[0]] == connected[0]
  }

  claim is_aligned(moves, result)
  claim every move in connected {
    any index in result { moves[index] == move }
  }

  claim never panics
  claim terminates

  if connected.is_empty() { return [] }

  indexes = connected.map(move => lesson.to_drill.find(move) else panic("it was requested"))

  joiner = Joiner(lesson)
  walk = turns.aligned(joiner, joiner.join(joiner.arrange(indexes)))
  prove every index in indexes { walk.has(index) }
  walk
}

// `walk` has indexes into the lesson's danceable moves.
pub fn steps_of(lesson: Lesson, walk: [Int]) -> List<Step> {
  spec all = lesson.to_drill + lesson.familiar
  proved require every index in walk { 0 <= index < all.size }
  claim result.size == walk.size, every i, step in result { step.move == all[walk[i]] }
  claim result.sum(step => step.move.beats) == beats_of(all, walk), are_timed(result)
  claim every step in result { is_allowed(lesson, step) }
  claim if is_aligned(all, walk) { has_turns_on_one(result) }

  moves = lesson.danceable()
  var steps = List<Step>(), beats = 0
  for done, index in walk {
    invariant steps.size == done and every i, step in steps { step.move == all[walk[i]] }
    invariant beats == steps.sum(step => step.move.beats)
      and beats == beats_of(all, walk[..done])
      and beats <= done * dance.max_beats
    invariant are_timed(steps)
    invariant every i, step in steps { step.count == beats_of(all, walk[..i]) % 8 + 1 }

    steps.push(Step {
      phrase: beats / phrase_beats + 1,
      count: beats % phrase_beats + 1,
      purpose: if index < lesson.to_drill.size { :practice } else { :link },
      move: moves[index],
    })

    beats += moves[index].beats
  }

  steps
}
