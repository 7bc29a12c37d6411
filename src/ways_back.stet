// Finds what a class would have to learn to free its stuck moves. A stuck move's way back is a run
// from its end to its start, and the easiest have the fewest unfamiliar moves.
import graph
import ./dance { MoveId, max_moves }
import ./floor { Floor }
import ./lessons { Lesson }

// For each unfamiliar move that's on an easiest way back, returns for how many stuck moves it is.
pub fn help_counts(lesson: Lesson) -> Map<MoveId, Int> {
  require lesson.to_drill.size + lesson.familiar.size + lesson.unfamiliar.size <= max_moves

  danceable = lesson.danceable()
  floor = Floor.of((copy danceable) + lesson.unfamiliar)
  costs = List.filled(danceable.size, u32(0)) + List.filled(lesson.unfamiliar.size, u32(1))
  forward = graph.Network.from_edges(floor.position_count, floor.edges)
    else panic("every position has a number")
  back = forward.reversed()

  var counts = Map<MoveId, Int>()
  for (start, end) in floor.edges[..lesson.to_drill.size] {
    from_end = forward.shortest_paths([end], costs)
    fewest = from_end.cost(start) else continue
    if fewest == 0 { continue }  // It isn't stuck.

    to_start = back.shortest_paths([start], costs)
    for i, move in lesson.unfamiliar {
      (from, to) = floor.edges[danceable.size + i]
      (before, after) = (from_end.cost(from) else continue, to_start.cost(to) else continue)
      if before + 1 + after == fewest { counts.increment(move.id) }
    }
  }

  counts
}
