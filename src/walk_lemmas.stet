// The inductions that take each check from single jumps to whole walks.
part of walks

spec fn has_no_shortcut(board: Board, from_start: [Size], route: [Square]) -> Bool {
  from_start.size == board.grid.size()
    and 0 < route.size <= 1 << 48
    and route[0] == start
    and every i in 0..route.size { from_start.get(route[i]) == i }
    and every from in 0..from_start.size {
      every to in 0..from_start.size { not is_shortcut(board, from_start, route, from, to) }
    }
}

// A walk is never ahead of the distances, and if it meets the route on time then it is the route.
proof fn never_ahead(
  board: Board,
  from_start: [Size],
  route: [Square],
  walk: [Square],
  end: Square,
) {
  require has_no_shortcut(board, from_start, route), is_walk(board, walk, start, end)
  decreases walk.size
  claim end < from_start.size and from_start[end] < walk.size
  claim if route.get(walk.size - 1) == end { walk == route[..walk.size] }

  if walk.size > 1 {
    never_ahead(board, from_start, route, walk[..walk.size - 1], walk[walk.size - 2])
  }
}

proof fn no_shortcut_no_rival(board: Board, from_start: [Size], route: [Square]) {
  require has_no_shortcut(board, from_start, route), route.last() == board.grid.goal()
  claim beats_all_others(board, route)

  prove every other: Walk {
    if is_walk(board, other.squares, start, board.grid.goal()) {
      other.squares == route or other.squares.size > route.size
    }
  } by {
    never_ahead(board, from_start, route, other.squares, board.grid.goal())
  }
}

proof fn reached_by(board: Board, walk: Walk, from: Square, to: Square) {
  require is_walk(board, walk.squares, from, to)
  claim can_reach(board, from, to)
}

proof fn jump_after(board: Board, from: Square, middle: Square, to: Square) {
  require can_reach(board, from, middle), board.is_jump(middle, to)
  claim can_reach(board, from, to)

  prove every walk: Walk {
    if is_walk(board, walk.squares, from, middle) { can_reach(board, from, to) }
  } by {
    reached_by(board, Walk { squares: walk.squares + [to] }, from, to)
  }
}

proof fn jump_before(board: Board, from: Square, middle: Square, to: Square) {
  require board.is_jump(from, middle), can_reach(board, middle, to)
  claim can_reach(board, from, to)

  prove every walk: Walk {
    if is_walk(board, walk.squares, middle, to) { can_reach(board, from, to) }
  } by {
    reached_by(board, Walk { squares: [from] + walk.squares }, from, to)
  }
}

proof fn reached_by_earlier_squares(board: Board, from_start: [Size], square: Square) {
  require square < from_start.size <= 1 << 48
  require every other in 1..from_start.size { earlier_square(board, from_start, other) is not none }
  decreases from_start[square]
  claim can_reach(board, start, square)

  if square == start {
    reached_by(board, Walk { squares: [start] }, start, start)
  } else if earlier_square(board, from_start, square) is some(earlier) {
    reached_by_earlier_squares(board, from_start, earlier)
    jump_after(board, start, earlier, square)
  }
}

spec fn leads_downhill(board: Board, to_goal: [Size?]) -> Bool {
  to_goal.size == board.grid.size()
    and to_goal[board.grid.goal()] is not none
    and every square in 0..board.grid.goal() {
      (to_goal[square] is none) == (later_square(board, to_goal, square) is none)
    }
}

proof fn finishes_by_later_squares(board: Board, to_goal: [Size?], square: Square) {
  require leads_downhill(board, to_goal), square < to_goal.size, to_goal[square] is not none
  decreases to_goal[square] else 0
  claim can_reach(board, square, board.grid.goal())

  if square == board.grid.goal() {
    reached_by(board, Walk { squares: [square] }, square, square)
  } else if later_square(board, to_goal, square) is some(later) {
    finishes_by_later_squares(board, to_goal, later)
    jump_before(board, square, later, board.grid.goal())
  }
}

proof fn no_escape(board: Board, to_goal: [Size?], walk: [Square], from: Square, to: Square) {
  require leads_downhill(board, to_goal), is_walk(board, walk, from, to)
  require from < to_goal.size, to_goal[from] is none
  decreases walk.size
  claim to < to_goal.size and to_goal[to] is none

  if walk.size > 1 {
    no_escape(board, to_goal, walk[..walk.size - 1], from, walk[walk.size - 2])
  }
}

proof fn dead_ends_are_exact(board: Board, to_goal: [Size?]) {
  require leads_downhill(board, to_goal)
  claim every square in 0..to_goal.size {
    if to_goal[square] is not none { can_reach(board, square, board.grid.goal()) }
  } by {
    finishes_by_later_squares(board, to_goal, square)
  }

  claim every square in 0..to_goal.size {
    if to_goal[square] is none { not can_reach(board, square, board.grid.goal()) }
  } by {
    prove every walk: Walk {
      if is_walk(board, walk.squares, square, board.grid.goal()) { false }
    } by {
      // A walk from a dead end stays among the dead ends, and the goal is not one of them.
      no_escape(board, to_goal, walk.squares, square, board.grid.goal())
    }
  }
}
