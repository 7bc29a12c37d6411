// Why a loop is still one when it begins elsewhere, or is spliced into another.
part of loops

pub proof fn rotation_is_loop(moves: [Move], walk: [Int], first: Int) {
  require is_whole_loop(moves, walk), 0 <= first < walk.size
  claim is_whole_loop(moves, walk[first..] + walk[..first])
  claim beats_of(moves, walk[first..] + walk[..first]) == beats_of(moves, walk)
}

proof fn loops_splice(moves: [Move], a: [Int], b: [Int]) {
  require is_whole_loop(moves, a), is_whole_loop(moves, b), moves[a[0]].start == moves[b[0]].start
  claim is_whole_loop(moves, a + b),
    beats_of(moves, a + b) == beats_of(moves, a) + beats_of(moves, b)
}
