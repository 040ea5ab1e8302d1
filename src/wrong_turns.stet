// What makes a trail false, and a check that settles it. Throughout, `way` is the route in the
// order that the solver follows it, which for someone who works backward begins at the goal.
import graph { Graph }
import ./board { Board, Square }
import ./traps { FalseTrail }
import ./walks { Walk }

pub type Direction = forward | backward

// Someone who works backward steps to a square that jumps to this one.
pub fn is_step(board: Board, direction: Direction, from: Square, to: Square) -> Bool {
  match direction {
    :forward => board.is_jump(from, to)
    :backward => board.is_jump(to, from)
  }
}

pub spec fn is_trail(board: Board, direction: Direction, squares: [Square]) -> Bool {
  squares.size > 0
    and every i in 1..squares.size { is_step(board, direction, squares[i - 1], squares[i]) }
}

// However a solver goes on from `turn`, they get to no square that is `ahead` without going back
// over one that they have `passed`.
pub spec fn gains_nothing(
  board: Board,
  direction: Direction,
  turn: Square,
  passed: [Square],
  ahead: [Square],
) -> Bool {
  every walk: Walk {
    if is_trail(board, direction, walk.squares)
        and walk.squares[0] == turn
        and ahead.has(walk.squares[walk.squares.size - 1]) {
      any square in walk.squares { passed.has(square) }
    }
  }
}

pub spec fn is_false_trail(
  board: Board,
  direction: Direction,
  way: [Square],
  trail: FalseTrail,
) -> Bool {
  (squares, fork, last) = (trail.squares, trail.fork, trail.squares.size - 1)

  // It leaves the route before the end, and visits at least two squares that are off it.
  fork < way.size - 1
    and last >= 3
    and squares[0] == way[fork]
    and is_trail(board, direction, squares)
    and (every i in 1..last { not way.has(squares[i]) })
    // It ends on a square that the solver has seen, and no other choice would have done better.
    and (squares[..last].has(squares[last]) or way[..=fork].has(squares[last]))
    and gains_nothing(board, direction, squares[1], way[..=fork], way[fork + 1..])
}

pub spec fn are_false_trails(
  board: Board,
  direction: Direction,
  way: [Square],
  trails: [FalseTrail],
) -> Bool {
  every trail in trails { is_false_trail(board, direction, way, trail) }
}

pub fn shows_false_trails(
  board: Board,
  direction: Direction,
  way: [Square],
  trails: [FalseTrail],
  steps: Graph,
) -> Bool {
  require steps.node_count == board.grid.size()
  claim if result { are_false_trails(board, direction, way, trails) }

  for trail in trails {
    if not shows_false_trail(board, direction, way, trail, steps) { return false }
  }

  true
}

// The graph of steps only helps to find evidence, and the check is sound even if it is wrong.
fn shows_false_trail(
  board: Board,
  direction: Direction,
  way: [Square],
  trail: FalseTrail,
  steps: Graph,
) -> Bool {
  require steps.node_count == board.grid.size()
  claim if result { is_false_trail(board, direction, way, trail) }

  (squares, fork, last) = (trail.squares, trail.fork, trail.squares.size - 1)
  if fork >= way.size - 1 or last < 3 or squares[0] != way[fork] { return false }
  for i in 1..=last {
    if not is_step(board, direction, squares[i - 1], squares[i]) { return false }
    if i < last and way.has(squares[i]) { return false }
  }

  (passed, ahead) = (way[..=fork], way[fork + 1..])
  if not squares[..last].has(squares[last]) and not passed.has(squares[last]) { return false }
  is_behind = steps.reached_along([squares[1]], (from, _) => not passed.has(from))
  shows_no_gain(board, direction, squares[1], passed, ahead, is_behind)
}

// It is enough that the marked squares include the turn and none that is ahead, and have no way
// out.
fn shows_no_gain(
  board: Board,
  direction: Direction,
  turn: Square,
  passed: [Square],
  ahead: [Square],
  is_behind: [Bool],
) -> Bool {
  require is_behind.size == board.grid.size()
  claim if result { gains_nothing(board, direction, turn, passed, ahead) }

  if is_behind.get(turn) != true { return false }
  for from in 0..is_behind.size {
    if is_behind[from] and ahead.has(from) { return false }
    for to in 0..is_behind.size {
      if is_way_out(board, direction, passed, is_behind, from, to) { return false }
    }
  }

  prove every walk: Walk {
    if is_trail(board, direction, walk.squares)
        and walk.squares[0] == turn
        and ahead.has(walk.squares[walk.squares.size - 1]) {
      any square in walk.squares { passed.has(square) }
    }
  } by {
    stays_behind(board, direction, passed, is_behind, walk.squares)
  }

  true
}

// Whether this step leaves the marked squares, other than by way of one that was passed.
fn is_way_out(
  board: Board,
  direction: Direction,
  passed: [Square],
  is_behind: [Bool],
  from: Square,
  to: Square,
) -> Bool {
  require from < is_behind.size, to < is_behind.size

  is_behind[from]
    and not is_behind[to]
    and not passed.has(from)
    and is_step(board, direction, from, to)
}

proof fn stays_behind(
  board: Board,
  direction: Direction,
  passed: [Square],
  is_behind: [Bool],
  walk: [Square],
) {
  require is_behind.size == board.grid.size(), passed.size <= 1 << 48
  require every from in 0..is_behind.size {
    every to in 0..is_behind.size {
      not is_way_out(board, direction, passed, is_behind, from, to)
    }
  }

  require is_trail(board, direction, walk), is_behind.get(walk[0]) == true
  decreases walk.size
  claim is_behind.get(walk[walk.size - 1]) == true or any square in walk { passed.has(square) }

  if walk.size > 1 {
    stays_behind(board, direction, passed, is_behind, walk[..walk.size - 1])
  }
}
