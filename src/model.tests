// Slow, plain versions of the rules in NOTES.md, for the other tests to compare with. They mustn't
// call the code that they check.
import ./dance { Move, Position }
import ./drills { Drill }
import ./lessons { Lesson }

// Everywhere that some run of these moves, which may be empty, leads to.
fn reached_from(moves: [Move], from: Position) -> List<Position> {
  var reached: List<Position> = [from]
  loop {
    step = moves.first_where(move => reached.has(move.start) and not reached.has(move.end))
      else return reached
    reached.push(step.end)
  }
}

pub fn can_reach(moves: [Move], from: Position, to: Position) -> Bool {
  reached_from(moves, from).has(to)
}

// The requested moves of the loop that has the most of them, or the earliest of those that tie.
pub fn best_loop(requested: [Move], familiar: [Move]) -> List<Move> {
  onward = requested.map(move => reached_from(requested + familiar, move.end))
  var best = List<Move>()
  for i, first in requested {
    var together = List<Move>()
    for j, other in requested {
      if onward[i].has(other.start) and onward[j].has(first.start) { together.push(other) }
    }

    if together.size > best.size { best = together }
  }

  best
}

pub fn dead_ends_of(moves: [Move]) -> Set<Position> {
  var found = Set<Position>()
  for move in moves {
    for position in reached_from(moves, move.start) {
      is_trapped = reached_from(moves, position).all(next => next.hold == position.hold)
      if position.hold != move.start.hold and is_trapped { _ = found.add(position) }
    }
  }

  found
}

pub fn stuck_moves(requested: [Move], familiar: [Move]) -> List<Move> {
  requested.filter(move => not can_reach(requested + familiar, move.end, move.start))
}

// The fewest unfamiliar moves in any run from one position to the other. It spreads out by one such
// move at a time.
pub fn fewest_to_learn(lesson: Lesson, from: Position, to: Position) -> Int? {
  known = lesson.to_drill + lesson.familiar
  var reached = reached_from(known, from)
  for count in 0..=lesson.unfamiliar.size {
    if reached.has(to) { return count }
    for move in lesson.unfamiliar.filter(move => reached.has(move.start)) {
      for position in reached_from(known, move.end) { reached.push_unique(position) }
    }
  }

  none
}

// For how many stuck moves this one is on an easiest way back. It's on one just when learning it
// leaves less to learn.
pub fn help_count(lesson: Lesson, move: Move) -> Int {
  taught = Lesson { ..lesson, familiar: lesson.familiar + [move] }
  stuck_moves(lesson.to_drill, lesson.familiar).count(stuck => {
    fewest_to_learn(taught, stuck.end, stuck.start)
      != fewest_to_learn(lesson, stuck.end, stuck.start)
  })
}

// What the class would have if it learned a move.
pub data Prospect {
  move: Move,
  stuck: Int,
  left_out: Int,
  helped: Int,
  is_near: Bool,
  dead_ends: Int,
  can_be_looped: Bool,
}

fn prospect_of(lesson: Lesson, move: Move) -> Prospect {
  known = lesson.to_drill + lesson.familiar
  Prospect {
    move,
    stuck: stuck_moves(lesson.to_drill, lesson.familiar + [move]).size,
    left_out: (lesson.to_drill + lesson.excluded).size
      - best_loop(lesson.to_drill, lesson.familiar + [move]).size,
    helped: help_count(lesson, move),
    is_near: known.flat_map(other => [other.start, other.end]).has(move.start),
    dead_ends: dead_ends_of(known + [move]).size,
    can_be_looped: can_reach(known, move.end, move.start),
  }
}

fn with_least(options: [Prospect], score: fn(Prospect) -> Int) -> List<Prospect> {
  least = options.map(option => score(option)).min()
  options.filter(option => score(option) == least)
}

pub fn next_move(lesson: Lesson, learner_count: fn(Move) -> Int) -> Prospect? {
  var options = lesson.unfamiliar.map(move => prospect_of(lesson, move))
  options = with_least(options, option => option.stuck)
  options = with_least(options, option => option.left_out)
  options = with_least(options, option => -option.helped)
  options = with_least(options, option => if option.is_near { 0 } else { 1 })
  options = with_least(options, option => option.dead_ends)
  options = with_least(options, option => if option.can_be_looped { 0 } else { 1 })
  options = with_least(options, option => learner_count(option.move))
  options.min_by(option => option.move.id.value)
}

// How many times a loop repeats a requested move, and then its beats. Less is better.
pub type Effort = (Int, Int)

// `to_do` has the ids of the wanted moves that haven't been danced yet.
data Stage { position: Position, offset: Int, to_do: List<Int> }

// Finds the best loop through these moves, by trying every move from every state until none helps.
pub fn least_effort(lesson: Lesson, wanted: [Move]) -> Effort {
  home = wanted[0].start
  start = Stage { position: home, offset: 0, to_do: wanted.map(move => move.id.value) }
  var best: Map<Stage, Effort> = Map.of_pairs([(start, (0, 0))]), due = Deque<Stage>()
  due.push_back(start)
  while due.pop_front() is some(now) {
    (repeats, beats) = best.get(now) else panic("it was reached")
    for step in lesson.to_drill + lesson.familiar {
      if step.start != now.position { continue }
      is_repeat = lesson.to_drill.has(step) and not now.to_do.has(step.id.value)
      effort = (if is_repeat { repeats + 1 } else { repeats }, beats + step.beats)
      then = Stage {
        position: step.end,
        offset: (now.offset + step.beats) % 8,
        to_do: now.to_do.filter(id => id != step.id.value),
      }

      if best.get(then) is some(known) and known <= effort { continue }
      best[then] = effort
      due.push_back(then)
    }
  }

  best.get(Stage { position: home, offset: 0, to_do: [] }) else panic("they share a loop")
}

// The fewest phrases of any loop that holds this move. It goes on a beat at a time, noting where
// the class could be on each.
pub fn fewest_phrases(moves: [Move], move: Move) -> Int? {
  if not can_reach(moves, move.end, move.start) { return none }

  var arrivals = Map<Int, List<Position>>(), beat = Int(move.beats)
  arrivals[beat] = [move.end]
  loop {
    here = arrivals.swap_remove(beat) else []
    if beat % 8 == 0 and here.has(move.start) { return beat / 8 }
    for next in moves {
      if here.has(next.start) {
        arrivals.get_or_insert(beat + next.beats, []).push_unique(next.end)
      }
    }

    beat += 1
  }
}

// `danced` has a bit for each requested move.
data Progress { position: Position, offset: Int, danced: Int }

// For each set of requested moves that a loop within the limit has, the fewest phrases that it
// takes.
fn loops_within(lesson: Lesson, max_phrases: Int) -> Map<Int, Int> {
  var found = Map<Int, Int>()
  moves = lesson.to_drill + lesson.familiar
  for home in Set.of(lesson.to_drill.map(move => move.start)) {
    var arrivals = List.filled(8 * max_phrases + 1, List<Progress>()), seen = Set<Progress>()
    arrivals[0].push(Progress { position: home, offset: 0, danced: 0 })
    for beat in 0..arrivals.size {
      for now in copy arrivals[beat] {
        if not seen.add(now) { continue }
        if now.position == home and now.offset == 0 and beat > 0 {
          found[now.danced] = min(found.get(now.danced) else max_phrases, beat / 8)
        }

        for i, move in moves {
          if move.start != now.position or beat + move.beats >= arrivals.size { continue }
          arrivals[beat + move.beats].push(Progress {
            position: move.end,
            offset: (beat + move.beats) % 8,
            danced: if i < lesson.to_drill.size { now.danced | (1 << i) } else { now.danced },
          })
        }
      }
    }
  }

  found
}

// The fewest drills that have every move that fits the limit, and then their fewest phrases in all.
pub fn least_practice(lesson: Lesson, max_phrases: Int) -> (Int, Int) {
  options = loops_within(lesson, max_phrases)
  var wanted = 0
  for danced, _ in options { wanted |= danced }

  // Some drill has the first move that's still missing, so only those are tried.
  var best = Map.of_pairs([(0, (0, 0))])
  for done in 0..wanted {
    (drills, phrases) = best.get(done) else continue
    missing = wanted & ~done
    for danced, more in options {
      if (danced & missing & -missing) == 0 { continue }
      effort = (drills + 1, phrases + more)
      best[done | danced] = min(best.get(done | danced) else effort, effort)
    }
  }

  best.get(wanted) else panic("each of them is in a loop")
}

pub fn moves_of(drill: Drill) -> List<Move> { drill.steps.map(step => step.move) }

// What has to hold of any drill, whether it's from /drill or from a practice.
pub fn expect_sound(lesson: Lesson, drill: Drill) {
  moves = moves_of(drill)
  expect moves.first() == lesson.to_drill.first_where(wanted => moves.has(wanted))
  expect stray_turns(moves).is_empty()

  var beats = 0
  for i, step in drill.steps {
    allowed = if step.purpose is :practice { lesson.to_drill } else { lesson.familiar }
    expect allowed.has(step.move)
    expect step.move.end == moves[(i + 1) % moves.size].start
    expect (step.phrase, step.count) == (beats / 8 + 1, beats % 8 + 1)
    beats += step.move.beats
  }

  expect beats == drill.beats and beats == 8 * drill.phrases
}

// The moves of a drill that last whole phrases and end where they start, and that begin off count 1
// though some step begins there on it.
pub fn stray_turns(danced: [Move]) -> List<Move> {
  var on_one = List<Position>(), off_one = List<Move>(), beats = 0
  for move in danced {
    if beats % 8 == 0 { on_one.push(move.start) } else { off_one.push(move) }
    beats += move.beats
  }

  off_one.filter(move => move.beats % 8 == 0 and move.end == move.start and on_one.has(move.start))
}
