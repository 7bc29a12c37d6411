// Searches for a few short loops through the requested moves. Each is proved to fit the limit, but
// they may miss a move, which practices.stet then sees to. As in joins.stet, a move is named by its
// index in the lesson's danceable moves.
part proofs/proposals

import ./coverage
import ./dance { Move, max_moves, phrase_beats }
import ./drills
import ./joins { Joiner, Walk, beats_of, can_join, is_whole_loop }
import ./lessons { Lesson }
import ./loops { all_fit, fits }

pub type Search { pub readonly fewest_beats: Joiner, fewest_repeats: Joiner, to_drill_count: Size }
  claim @fewest_beats.aim is :fewest_beats, @fewest_repeats.aim is :fewest_repeats
  claim identical(@fewest_repeats.floor.moves, @fewest_beats.floor.moves)
  claim @to_drill_count <= @fewest_beats.floor.moves.size

pub fn Search.new(lesson: Lesson) -> Search {
  require lesson.to_drill.size + lesson.familiar.size <= max_moves
  claim identical(result.fewest_beats.floor.moves, lesson.to_drill + lesson.familiar)

  Search {
    fewest_beats: Joiner(lesson, :fewest_beats),
    fewest_repeats: Joiner(lesson, :fewest_repeats),
    to_drill_count: lesson.to_drill.size,
  }
}

// The requested moves that can be in a loop with each other, in the order that they were recorded.
type Group = List<Int>

// If the loop of /drill fits the limit, its moves stay together. The rest are packed.
pub fn Search.propose(self, beat_limit: Int) -> List<Walk> {
  claim all_fit(@fewest_beats.floor.moves, result, beat_limit)

  groups = @groups()
  if groups.is_empty() { return [] }

  drill_walk = drills.walk_through(@fewest_repeats, groups[0])
  if @fewest_beats.length(drill_walk) > beat_limit { return @packed(groups, beat_limit) }
  [@shortened(drill_walk, groups[0])] + @packed(groups[1..], beat_limit)
}

// The group that /drill has comes first.
fn Search.groups(self) -> List<Group> {
  spec moves = @fewest_beats.floor.moves
  claim every group in result { group.size > 0 and can_join(moves, group) }

  firsts = @fewest_beats.floor.loop_groups(@to_drill_count)
  chosen = coverage.most_common(firsts)
  indexes = List.filled_by(firsts.size, index => index)
  var groups = List<Group>()
  for move, first in firsts {
    invariant every group in groups { group.size > 0 and can_join(moves, group) }

    // A group is gathered once, at its earliest move.
    if first != move { continue }
    group = indexes.filter(index => firsts[index] == first)
    prove indexes[move] == move and group.has(move)
    proof group_can_join(moves, firsts, move, group)
    groups.insert(if first == chosen { 0 } else { groups.size }, group)
  }

  groups
}

// Shares each group's moves among as few loops as the search can find.
fn Search.packed(self, groups: [Group], beat_limit: Int) -> List<Walk> {
  spec moves = @fewest_beats.floor.moves
  proved require every group in groups { can_join(moves, group) }
  claim all_fit(moves, result, beat_limit)

  groups.flat_map(group => @joined(@fewest_beats.pack(group, beat_limit), beat_limit))
}

// Returns this loop, unless one with fewer phrases is found that has all of the group's moves.
fn Search.shortened(self, walk: [Int], group: [Int]) -> Walk {
  spec moves = @fewest_beats.floor.moves
  proved require is_whole_loop(moves, walk), can_join(moves, group)
  claim fits(moves, result, beats_of(moves, walk))
  claim result == walk
    or (beats_of(moves, result) < beats_of(moves, walk)
      and every move in group { result.has(move) })

  // No loop can be shorter than the moves themselves.
  beats = @fewest_beats.length(walk)
  if @fewest_beats.length(group) > beats - phrase_beats { return walk }

  // The packing search finds the better order for a few moves, and the tour for hundreds.
  orders = @fewest_beats.pack(group, beats) + [@fewest_beats.arrange(group)]
  rivals = @joined(orders, beats - phrase_beats).filter(rival => group.all(move => rival.has(move)))
  rivals.min_by(rival => @fewest_beats.length(rival)) else walk
}

// Makes the shortest loop through the moves of each order. The searches that give the orders aren't
// proved, so a loop that's over the limit is dropped.
fn Search.joined(self, orders: [List<Int>], beat_limit: Int) -> List<Walk> {
  spec moves = @fewest_beats.floor.moves
  proved require every order in orders { can_join(moves, order) }
  claim all_fit(moves, result, beat_limit)

  var walks = List<Walk>()
  for order in orders {
    // A requested move is only repeated if that saves a phrase.
    (shortest, plain) = (@fewest_beats.join(order), @fewest_repeats.join(order))
    walk = if @fewest_beats.length(shortest) < @fewest_beats.length(plain) {
      shortest
    } else {
      plain
    }

    if not walk.is_empty() and @fewest_beats.length(walk) <= beat_limit { walks.push(walk) }
  }

  walks
}
