// Why refusing a --jumps below the jumps that are needed never turns away a maze that exists.
import ./board { Board, Square, start }
import ./limits
import ./maze { Maze }
import ./walks { Walk, is_walk }
import ./wrong_turns { gains_nothing, is_trail }

pub proof fn no_maze_is_shorter(made: Maze) {
  claim made.route.size - 1 >= made.limits.jumps_needed(made.board.grid)

  limits.no_route_is_shorter(made.limits, made.board, made.route)
  if made.board.grid.rows == made.board.grid.columns and made.route.size == 3 {
    // Every square off the route lies behind the rabbit's wrong turn, so someone who works backward
    // gets from any of them to the start. Then no backward trail is false.
    (board, corner, way, trail) =
      (made.board, made.route[1], made.route.reversed(), made.traps.backward[0])
    turn = trail.squares[1]
    prove walks.can_reach(board, start, turn)
    prove every walk: Walk { not is_walk(board, walk.squares, start, turn) } by {
      if is_walk(board, walk.squares, start, turn) {
        retraced_misses_the_route(board, corner, walk.squares, turn)
        gains(board, turn, way[..=trail.fork], way[trail.fork + 1..], Walk {
          squares: retraced(walk.squares),
        })
      }
    }
  }
}

proof fn gains(board: Board, turn: Square, passed: [Square], ahead: [Square], walk: Walk) {
  require is_trail(board, :backward, walk.squares), walk.squares[0] == turn
  require ahead.has(walk.squares[walk.squares.size - 1])
  require every square in walk.squares { not passed.has(square) }
  claim not gains_nothing(board, :backward, turn, passed, ahead)
}

// A walk in reverse, as far back as the last time that it left the start.
spec fn retraced(walk: [Square]) -> [Square] {
  last = walk.last() else return []
  if last == start { [start] } else { [last] + retraced(walk[..walk.size - 1]) }
}

spec fn is_halfway(board: Board, corner: Square) -> Bool {
  board.grid.rows == board.grid.columns
    and board.is_jump(start, corner)
    and board.is_jump(corner, board.grid.goal())
}

proof fn retraced_misses_the_route(board: Board, corner: Square, walk: [Square], end: Square) {
  require is_halfway(board, corner), is_walk(board, walk, start, end)
  require end != corner, end != board.grid.goal()
  decreases walk.size

  spec back = retraced(walk)
  claim is_trail(board, :backward, back) and back[0] == end and back[back.size - 1] == start
  claim every square in back { square != corner and square != board.grid.goal() }

  if end != start {
    // The corner's number is a whole side, so it jumps only to the start and the goal.
    prove not board.is_jump(corner, end)
    retraced_misses_the_route(board, corner, walk[..walk.size - 1], walk[walk.size - 2])
  }
}
