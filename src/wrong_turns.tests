// The proof shows that the check never passes wrongly. These show that it passes when it should,
// and try the definition on trails that were worked out by hand.
import ./board { Grid }
import ./samples { board_of, random_board }
import ./survey { Survey }
import ./traps { Traps }

test "the check passes every trail that is found" {
  grid = each(Grid { rows: 4, columns: 4 }, Grid { rows: 3, columns: 7 })
  var forward_count = 0, backward_count = 0
  for seed in 0..5000 {
    board = random_board(grid, u64(seed))
    survey = Survey.of(board)

    // Otherwise a backward trail can stop at a square that nothing jumps to.
    if survey.unreached_count() > 0 { continue }
    route = survey.route() else panic("the goal was reached")
    found = Traps.of(survey, route)
    for trail in found.forward {
      expect shows_false_trail(board, :forward, route, trail, survey.forward)
    }

    for trail in found.backward {
      expect shows_false_trail(board, :backward, route.reversed(), trail, survey.backward)
    }

    forward_count += found.forward.size
    backward_count += found.backward.size
  }

  expect forward_count > 10 and backward_count > 10
}

// 2 3 3 3      0  1  2  3
// 1 2 1 1      4  5  6  7
// 1 2 1 3      8  9 10 11
// 2 3 3 *     12 13 14 15
fn passes(direction: Direction, fork: Size, squares: List<Square>) -> Bool {
  board = board_of("2333 1211 1213 233*")
  route: List<Square> = [0, 8, 4, 5, 7, 3, 15]
  trail = FalseTrail { fork, depth: 2, squares }
  match direction {
    :forward => shows_false_trail(board, direction, route, trail, board.jumps())
    :backward =>
      shows_false_trail(board, direction, route.reversed(), trail, board.jumps().reversed())
  }
}

test passes {
  :forward, 0, [0, 2, 14, 2]       => true  // into a loop
  :forward, 1, [8, 9, 11, 8]       => true  // back to the fork
  :backward, 2, [7, 6, 10, 6]      => true
  :forward, 1, [8, 12, 14, 2, 14]  => false  // 12 also jumps to 4, which is ahead
  :backward, 5, [8, 11, 10, 6, 10] => true
  :backward, 4, [4, 12, 8, 4]      => false  // it goes along the route
  :forward, 4, [7, 11, 8]          => false  // too short
  :forward, 1, [8, 9, 1, 13]       => false  // unfinished
  :forward, 1, [8, 9, 13, 1, 13]   => false  // 9 doesn't jump to 13
  :forward, 2, [8, 9, 11, 8]       => false  // the fork is somewhere else
  :backward, 6, [0, 2, 14, 2]      => false  // the solver has finished
}

test "a graph that hides the way on doesn't fool the check" {
  board = board_of("2333 1211 1213 233*")
  trail = FalseTrail { fork: 1, depth: 3, squares: [8, 12, 14, 2, 14] }
  steps = board.jumps().filter_edges((from, edge) => (from, edge.target) != (12, 4))
  expect not shows_false_trail(board, :forward, [0, 8, 4, 5, 7, 3, 15], trail, steps)
}
