// Builds tonight's drill. The search proposes a loop, and a check here decides whether it's shown,
// so the search can be changed freely.
import json { Json }
import ./coverage { Coverage, LeftOut }
import ./dance { Move, phrase_beats }
import ./joins { Joiner }
import ./lessons { Lesson }

pub type Purpose = practice | link

// The move begins on this count of this phrase. Both start from 1.
pub data Step is Json { phrase: Int, count: Int, purpose: Purpose, move: Move }

// There are no steps if none of the requested moves can be looped.
pub data Drill is Json { beats: Int, phrases: Int, steps: List<Step>, left_out: List<LeftOut> }

spec fn is_allowed(lesson: Lesson, step: Step) -> Bool {
  match step.purpose {
    :practice => lesson.requested.has(step.move)
    :link => lesson.familiar.has(step.move)
  }
}

pub fn plan(lesson: Lesson) -> Drill {
  // Each move starts in the hold and on the foot where the last one ended, even as the loop closes.
  claim every i in 1..result.steps.size {
    result.steps[i].move.start == result.steps[i - 1].move.end
  }

  claim if result.steps.size > 0 {
    result.steps[0].move.start == result.steps[result.steps.size - 1].move.end
  }

  // The drill is as long as it says, which is a whole number of eight-beat phrases.
  claim result.steps.sum(step => step.move.beats) == result.beats
  claim result.beats == 8 * result.phrases

  // A requested move is either danced or listed, and never both.
  claim every move in lesson.requested {
    result.steps.any(step => step.move == move) != result.left_out.any(entry => entry.move == move)
  }

  // Nobody is led into a move that's neither requested nor familiar.
  claim every step in result.steps { is_allowed(lesson, step) }

  Coverage { connected, left_out } = Coverage.of(lesson)
  indexes = connected.map(move => lesson.requested.find(move) else panic("it was requested"))
  joiner = Joiner(lesson)
  steps = steps_of(lesson, joiner.join(joiner.arrange(indexes)))
  beats = steps.sum(step => Int(step.move.beats))
  if not is_loop(steps) { panic("the drill's moves don't join up") }
  if beats % phrase_beats != 0 { panic("the drill ends partway through a phrase") }
  if not accounts_for(lesson.requested, steps, left_out) { panic("the drill has the wrong moves") }

  Drill { beats, phrases: beats / phrase_beats, steps, left_out }
}

// `walk` has indexes into the lesson's danceable moves.
fn steps_of(lesson: Lesson, walk: [Int]) -> List<Step> {
  claim every step in result { is_allowed(lesson, step) }

  moves = lesson.danceable()
  var steps = List<Step>(), beats = 0
  for index in walk {
    steps.push(Step {
      phrase: beats / phrase_beats + 1,
      count: beats % phrase_beats + 1,
      purpose: if index < lesson.requested.size { :practice } else { :link },
      move: moves[index],
    })

    beats += moves[index].beats
  }

  steps
}

fn is_loop(steps: [Step]) -> Bool {
  for i in 1..steps.size {
    if steps[i].move.start != steps[i - 1].move.end { return false }
  }

  steps.is_empty() or steps[0].move.start == steps[steps.size - 1].move.end
}

fn accounts_for(requested: [Move], steps: [Step], left_out: [LeftOut]) -> Bool {
  requested.all(move => {
    steps.any(step => step.move == move) != left_out.any(entry => entry.move == move)
  })
}
