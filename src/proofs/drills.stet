// Why a move that's left out can't join the drill anywhere.
part of drills

// A move that can't share a loop with the first of a loop's moves can't with any of them.
proof fn stays_apart(moves: [Move], walk: [Int], i: Int, outsider: Move) {
  require 0 <= i < walk.size, 0 <= walk[0] < moves.size
  require is_walk(moves, walk, moves[walk[0]].start, moves[walk[0]].start)
  require not share_loop(moves, moves[walk[0]], outsider)
  claim not share_loop(moves, moves[walk[i]], outsider), moves[walk[i]] != outsider

  runs.loop_is_shared(moves, walk.map(index => moves[index]), 0, i)
  if share_loop(moves, moves[walk[i]], outsider) {
    runs.loops_merge(moves, moves[walk[0]], moves[walk[i]], outsider)
  }
}
