import ./board { Grid }
import ./samples { board_of, deep_trap_rows, model_of, random_board }

// These are the owner's figures.
expect of(board_of("3111 1222 221*")) == :about(185)
expect of(board_of("1211 1122 111*")) == :about(58)
expect of(board_of("11111 22212 2122*")) == :about(391)
expect of(board_of("1212 2221 112*")) == :about(12)

test "landing on a dead end counts as a jump, and walking back doesn't" {
  // A1 goes to C1 or A3. C1 goes back to A1 or on to the goal, and A3 is a dead end. So a try takes
  // one and a half jumps, and one try in four gets there.
  board = board_of("222 212 12*")
  expect model_of(board).dead_ends().has(6)
  expect of(board) == :about(6)
}

test "the figure is rounded before it is compared with a million" {
  expect rounded(57.49) == :about(57) and rounded(57.51) == :about(58)
  expect rounded(1_000_000.49) == :about(1_000_000)
  expect rounded(each(1_000_000.51, 1.0e60)) == :over_most_shown
}

fn expect_exact_average(board: Board) {
  (top, bottom) = model_of(board).exact_wander()
  exact = top.divide_to_float(bottom) else panic("the goal can't be reached")
  expect (average(Survey.of(board)) / exact - 1.0).abs() < 1.0e-14
}

test "the average is the model's exact fraction, to 14 digits" (grid: Grid, seed: u64) {
  board = random_board(grid, seed)
  if not model_of(board).dead_ends().has(0) { expect_exact_average(board) }
}

test "the average is as exact where the goal is hardly ever reached" {
  expect_exact_average(board_of(deep_trap_rows))
  expect of(board_of(deep_trap_rows)) == :over_most_shown
}
