// Why the largest group of requested moves makes the largest loop.
part of coverage

// Whether two of the first moves are in the same group just when they can share a loop.
spec fn are_groups(moves: [Move], groups: [Int?]) -> Bool {
  groups.size <= moves.size and every i, a in groups {
    every j, b in groups {
      (a is not none and a == b) == share_loop(moves, moves[i], moves[j])
    }
  }
}

proof fn groups_are_exact(moves: [Move], groups: [Int?]) {
  require groups.size <= moves.size,
    every i, group in groups { floor.is_group(moves, groups.size, i, group) }
  claim are_groups(moves, groups)

  prove every i, a in groups {
    every j, b in groups {
      (a is not none and a == b) == share_loop(moves, moves[i], moves[j])
    }
  } by {
    floor.partners_agree(moves, groups.size, i, j, a, b)
  }
}

// A loop's requested moves are all in one group, and no group is larger than the chosen one.
proof fn no_loop_has_more(
  moves: [Move],
  requested: [Move],
  groups: [Int?],
  chosen: Int?,
  connected: [Move],
  run: [Move],
) {
  require requested.is_prefix_of(moves), groups.size == requested.size
  require are_groups(moves, groups), is_most_common(groups, chosen), is_loop(moves, run)
  require every i, group in groups {
    if chosen is not none and group == chosen { connected.has(requested[i]) }
  }

  claim requested.count(move => run.has(move)) <= requested.count(move => connected.has(move))

  if requested.find_where(move => run.has(move)) is some(first) {
    prove every a, _ in run {
      every b, _ in run { share_loop(moves, run[a], run[b]) }
    } by {
      runs.loop_is_shared(moves, run, a, b)
    }

    prove every i, move in requested {
      if run.has(move) { share_loop(moves, moves[first], moves[i]) }
    }

    shared = groups[first]
    count_at_most(requested, groups, move => run.has(move), group => group == shared)
    count_at_most(groups, requested, group => group == chosen, move => connected.has(move))
  }
}

proof fn count_at_most<A: Exact, B: Exact>(xs: [A], ys: [B], f: fn(A) -> Bool, g: fn(B) -> Bool) {
  require xs.size == ys.size,
    every i, x in xs {
      if f(x) { g(ys[i]) }
    }

  claim xs.count(f) <= ys.count(g)

  if xs.size > 0 { count_at_most(xs[..xs.size - 1], ys[..ys.size - 1], f, g) }
}
