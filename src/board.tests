test "a jump is straight, exact and on the grid" {
  // 2 1 1 1
  // 1 2 1 3
  // 3 1 1 *
  board = Board { grid: Grid { rows: 3, columns: 4 }, numbers: [2, 1, 1, 1, 1, 2, 1, 3, 3, 1, 1] }
  expect board.is_jump(0, 2) and board.is_jump(0, 8) and board.is_jump(8, 11)
  expect not board.is_jump(0, 1) and not board.is_jump(0, 3)   // too short, and too long
  expect not board.is_jump(0, 10) and not board.is_jump(0, 5)  // diagonal, and around a corner
  expect not board.is_jump(3, 4) and not board.is_jump(9, 13)  // around the edge, and over it
  expect not board.is_jump(11, each(0..12))                    // out of the goal
}

test "the graph has just the jumps that the rule allows" (grid: Grid, seed: u64) {
  var rng = random.new(seed)
  board = Board.random(grid, max_length, edit rng)
  squares = List.filled_by(grid.size(), square => square)
  for from, landings in board.jumps().to_lists() {
    expect landings == squares.filter(to => board.is_jump(from, to))
    expect landings.is_empty() == (from == grid.goal())
  }
}
