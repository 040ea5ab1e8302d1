// The proofs show that a check never passes wrongly. These show that it passes when it should.
import ./board { Grid }
import ./samples { board_of, model_of, random_board }
import ./survey { Survey }

test "each check agrees with the model" (grid: Grid, seed: u64) {
  board = random_board(grid, seed)
  (survey, model) = (Survey.of(board), model_of(board))
  out_of_reach = grid.size()
  from_start: List<Size> = survey.from_start.map(distance => distance else out_of_reach)

  expect shows_dead_ends(board, survey.to_goal)
  expect shows_all_reached(board, from_start) == (model.reached_from(0).size == grid.size())
  if survey.route() is some(route) {
    expect shows_only_shortest(board, from_start, route) == (model.shortest_routes().size == 1)
  }
}

test "a square that is marked wrongly is noticed" {
  board = board_of("212 111 21*")
  var to_goal = Survey.of(board).to_goal
  square = each(0..9)
  to_goal[square] = if to_goal[square] is none { 1 } else { none }
  expect not shows_dead_ends(board, to_goal)
}
