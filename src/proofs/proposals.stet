// Why a group's moves can be joined.
part of proposals

import ../floor
import ../runs

proof fn group_can_join(moves: [Move], groups: [Int?], first: Int, members: [Int]) {
  require groups.size <= moves.size, members.size <= max_moves
  require every i in 0..groups.size { floor.is_group(moves, groups.size, i, groups[i]) }
  require every i in members { 0 <= i < groups.size and groups[i] == some(first) }
  claim can_join(moves, members)

  prove every a in members {
    every b in members { runs.share_loop(moves, moves[a], moves[b]) }
  } by {
    floor.partners_agree(moves, groups.size, a, b, groups[a], groups[b])
  }
}
