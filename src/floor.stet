// Moves as a graph, whose nodes are positions and whose edges are the moves, in their order.
import graph
import ./dance { Move, Position }

pub data Floor { position_count: Size, edges: List<(Int, Int)> }

pub fn Floor.of(moves: [Move]) -> Floor {
  var numbers = Map<Position, Int>()
  edges =
    moves.map(move => (number_of(edit numbers, move.start), number_of(edit numbers, move.end)))
  Floor { position_count: numbers.size, edges }
}

fn number_of(edit numbers: Map<Position, Int>, position: Position) -> Int {
  next = numbers.size
  numbers.get_or_insert(position, next)
}

// Gives each move a number that it shares with just the moves that can be in a loop with it. A move
// that can't be in any loop has none.
pub fn Floor.loop_groups(self) -> List<Int?> {
  links = graph.Graph.from_edges(@position_count, @edges) else panic("every position has a number")
  labels = links.strongly_connected_components().labels
  @edges.map(((start, end)) => if labels[start] == labels[end] {
    some(Int(labels[start]))
  } else {
    none
  })
}
