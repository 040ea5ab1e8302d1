// What it means to get from one square to another, and the checks that settle it. A check that
// takes distances as its evidence is proved sound whatever they are, so the search that found them
// needs no proof.
import ./board { Board, Square, start }

part walk_lemmas

pub spec fn is_walk(board: Board, walk: [Square], from: Square, to: Square) -> Bool {
  walk.size > 0
    and walk[0] == from
    and walk[walk.size - 1] == to
    and every i in 1..walk.size { board.is_jump(walk[i - 1], walk[i]) }
}

pub spec fn can_reach(board: Board, from: Square, to: Square) -> Bool {
  any walk: Walk { is_walk(board, walk.squares, from, to) }
}

// Unlike a list in the code, this may be of any length.
pub spec data Walk { squares: List<Square> }

// Every other walk from the start to the goal is longer.
pub spec fn beats_all_others(board: Board, route: [Square]) -> Bool {
  every other: Walk {
    if is_walk(board, other.squares, start, board.grid.goal()) {
      other.squares == route or other.squares.size > route.size
    }
  }
}

pub spec fn always_has_a_jump(board: Board) -> Bool {
  every square in 0..board.grid.goal() {
    any to in 0..board.grid.size() { board.is_jump(square, to) }
  }
}

pub fn shows_a_jump_from_each(board: Board) -> Bool {
  claim if result { always_has_a_jump(board) }

  for square in 0..board.grid.goal() {
    if first_landing(board, square) is none { return false }
  }

  true
}

fn first_landing(board: Board, square: Square) -> Square? {
  claim if result is some(to) { to < board.grid.size() and board.is_jump(square, to) }

  for to in 0..board.grid.size() {
    if board.is_jump(square, to) { return to }
  }

  none
}

pub fn shows_only_shortest(board: Board, from_start: [Size], route: [Square]) -> Bool {
  require from_start.size == board.grid.size()
  claim if result {
    is_walk(board, route, start, board.grid.goal()) and beats_all_others(board, route)
  }

  if route.first() != start or route.last() != board.grid.goal() { return false }
  for i, square in route {
    if from_start.get(square) != i { return false }
    if i > 0 and not board.is_jump(route[i - 1], square) { return false }
  }

  for from in 0..from_start.size {
    for to in 0..from_start.size {
      if is_shortcut(board, from_start, route, from, to) { return false }
    }
  }

  proof no_shortcut_no_rival(board, from_start, route)
  true
}

// Whether this is a jump that gains more than one step, or joins the route without losing any.
fn is_shortcut(
  board: Board,
  from_start: [Size],
  route: [Square],
  from: Square,
  to: Square,
) -> Bool {
  require from < from_start.size, to < from_start.size

  (before, after) = (from_start[from], from_start[to])
  joins_route = route.get(after) == to and route.get(before) != from
  board.is_jump(from, to) and (after > before + 1 or (after > before and joins_route))
}

pub fn shows_all_reached(board: Board, from_start: [Size]) -> Bool {
  claim if result {
    every square in 0..from_start.size { can_reach(board, start, square) }
  }

  for square in 0..from_start.size {
    if square != start and earlier_square(board, from_start, square) is none { return false }
  }

  prove every square in 0..from_start.size { can_reach(board, start, square) } by {
    reached_by_earlier_squares(board, from_start, square)
  }

  true
}

// A square that jumps to this one, and is nearer to the start.
fn earlier_square(board: Board, from_start: [Size], square: Square) -> Square? {
  require square < from_start.size

  for from, distance in from_start {
    if distance < from_start[square] and board.is_jump(from, square) { return from }
  }

  none
}

pub fn shows_dead_ends(board: Board, to_goal: [Size?]) -> Bool {
  require to_goal.size == board.grid.size()
  claim if result {
    every square in 0..to_goal.size {
      (to_goal[square] is none) == not can_reach(board, square, board.grid.goal())
    }
  }

  if to_goal[board.grid.goal()] is none { return false }
  for square in 0..board.grid.goal() {
    if (to_goal[square] is none) != (later_square(board, to_goal, square) is none) { return false }
  }

  proof dead_ends_are_exact(board, to_goal)
  true
}

// A square that this one jumps to, and that is nearer to the goal.
fn later_square(board: Board, to_goal: [Size?], square: Square) -> Square? {
  require square < to_goal.size

  for to, distance in to_goal {
    if is_nearer(distance, to_goal[square]) and board.is_jump(square, to) { return to }
  }

  none
}

fn is_nearer(distance: Size?, other: Size?) -> Bool {
  near = distance else return false
  far = other else return true
  near < far
}
