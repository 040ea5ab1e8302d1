// Why refusing a --jumps below the jumps that are needed never turns away a maze that exists. There
// are two reasons: a route has to get down and across, and on a square grid a route of two jumps
// would leave no backward false trail.
import ./board { Board, Grid, Length, Square, start }
import ./limits { Limits }
import ./maze { Maze }
import ./walks { Walk, is_walk }
import ./wrong_turns { gains_nothing, is_trail }

pub proof fn no_maze_is_shorter(made: Maze) {
  claim made.route.size - 1 >= made.limits.jumps_needed(made.board.grid)

  no_route_is_shorter(made.limits, made.board, made.route)
  if made.board.grid.rows == made.board.grid.columns and made.route.size == 3 {
    // Every square off the route lies behind the rabbit's wrong turn, so someone who works backward
    // gets from any of them to the start. Then no backward trail is false.
    (board, corner, way, trail) =
      (made.board, made.route[1], made.route.reversed(), made.traps.backward[0])
    turn = trail.squares[1]
    prove walks.can_reach(board, start, turn)
    prove every walk: Walk { not is_walk(board, walk.squares, start, turn) } by {
      if is_walk(board, walk.squares, start, turn) {
        retraced_misses_the_route(board, corner, walk.squares, turn)
        back = Walk { squares: retraced(walk.squares) }
        getting_ahead_is_a_gain(board, turn, way[..=trail.fork], way[trail.fork + 1..], back)
      }
    }
  }
}

pub proof fn no_route_is_shorter(limits: Limits, board: Board, route: [Square]) {
  require is_walk(board, route, start, board.grid.goal())
  require if limits.longest is some(longest) {
    every number in board.numbers { number <= longest }
  }

  claim route.size - 1 >= limits.jumps_to_cross(board.grid)

  no_square_is_reached_sooner(board, limits.largest_number(), route, route.size - 1)
}

spec fn jumps_to(grid: Grid, largest: Length, square: Square) -> Int {
  grid.row(square).ceil_div(largest) + grid.column(square).ceil_div(largest)
}

proof fn no_square_is_reached_sooner(board: Board, largest: Length, route: [Square], at: Int) {
  require is_walk(board, route, start, board.grid.goal()), 0 <= at < route.size
  require every number in board.numbers { number <= largest }
  claim jumps_to(board.grid, largest, route[at]) <= at

  if at > 0 {
    no_square_is_reached_sooner(board, largest, route, at - 1)
    prove board.is_jump(route[at - 1], route[at])
    prove jumps_to(board.grid, largest, route[at])
        <= jumps_to(board.grid, largest, route[at - 1]) + 1 by {
      cases largest
    }
  }
}

// Someone who works backward gains by a turn if some walk from it gets to a square that's ahead,
// and touches none that they've passed.
proof fn getting_ahead_is_a_gain(
  board: Board,
  turn: Square,
  passed: [Square],
  ahead: [Square],
  walk: Walk,
) {
  require is_trail(board, :backward, walk.squares), walk.squares[0] == turn
  require ahead.has(walk.squares[walk.squares.size - 1])
  require every square in walk.squares { not passed.has(square) }
  claim not gains_nothing(board, :backward, turn, passed, ahead)
}

// A walk in reverse, as far back as the last time that it left the start.
spec fn retraced(walk: [Square]) -> [Square] {
  last = walk.last() else return []
  if last == start { [start] } else { [last] + retraced(walk[..walk.size - 1]) }
}

spec fn crosses_a_square_grid_in_two_jumps(board: Board, corner: Square) -> Bool {
  board.grid.rows == board.grid.columns
    and board.is_jump(start, corner)
    and board.is_jump(corner, board.grid.goal())
}

proof fn retraced_misses_the_route(board: Board, corner: Square, walk: [Square], end: Square) {
  require crosses_a_square_grid_in_two_jumps(board, corner), is_walk(board, walk, start, end)
  require end != corner, end != board.grid.goal()
  decreases walk.size

  spec back = retraced(walk)
  claim is_trail(board, :backward, back) and back[0] == end and back[back.size - 1] == start
  claim every square in back { square != corner and square != board.grid.goal() }

  if end != start {
    // The corner's number is a whole side, so it jumps only to the start and the goal.
    prove not board.is_jump(corner, end)
    retraced_misses_the_route(board, corner, walk[..walk.size - 1], walk[walk.size - 2])
  }
}
