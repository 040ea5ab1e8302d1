// Solves a board from both ends.
import graph { Graph }
import ./board { Board, Square, start }

// The fewest jumps for each square, or none where there is no way.
pub type Distances = List<Size?>

pub data Survey { forward: Graph, backward: Graph, from_start: Distances, to_goal: Distances }

pub fn Survey.of(board: Board) -> Survey {
  forward = board.jumps()
  backward = forward.reversed()
  from_start = distances(forward, start)
  to_goal = distances(backward, board.grid.goal())
  Survey { forward, backward, from_start, to_goal }
}

// A breadth-first search.
fn distances(jumps: Graph, origin: Square) -> Distances {
  var found: Distances = List.filled(jumps.node_count, none), queue = Deque<(Square, Size)>()
  found[origin] = 0
  queue.push_back((origin, 0))
  while queue.pop_front() is some((square, distance)) {
    for next in jumps.successors(square) {
      if found[next] is none {
        found[next] = distance + 1
        queue.push_back((next, distance + 1))
      }
    }
  }

  found
}

// One of the shortest routes, with both of its ends, or none if the goal can't be reached.
pub fn Survey.route(self) -> List<Square>? {
  jumps = try @to_goal[start]
  var route: List<Square> = [start], square = start
  for left in reverse 0..jumps {
    square = @forward.successors(square).first_where(next => @to_goal[next] == left)
      else panic("a square that leads to the goal has a jump that gets nearer")
    route.push(square)
  }

  route
}

// Counts the squares that are on a route as short as this one, but not on this one.
pub fn Survey.tied_count(self, route: [Square]) -> Int {
  var count = 0
  for square, distance in @from_start {
    if distance is some(before) and @to_goal[square] == route.size - 1 - before { count += 1 }
  }

  count - route.size
}

pub fn Survey.unreached_count(self) -> Size { @from_start.count(distance => distance is none) }
pub fn Survey.dead_end_count(self) -> Size { @to_goal.count(distance => distance is none) }
