import ./board { Grid }
import ./samples { board_of, model_of, random_board }

test "a board with two ways round has a tie" {
  survey = Survey.of(board_of("212 111 21*"))
  expect survey.route() == [0, 2, 8]
  expect survey.tied_count([0, 2, 8]) == 1
  expect survey.unreached_count() == 5
}

test "a goal that nothing lands on has no route" {
  survey = Survey.of(board_of("111 112 12*"))
  expect survey.route() is none
  expect survey.dead_end_count() == 8
}

test "a survey agrees with the model" (grid: Grid, seed: u64) {
  board = random_board(grid, seed)
  (survey, model) = (Survey.of(board), model_of(board))
  expect survey.unreached_count() == grid.size() - model.reached_from(0).size
  expect survey.dead_end_count() == model.dead_ends().size

  routes = model.shortest_routes()
  if survey.route() is some(route) {
    expect routes.has(route.map(square => Int(square)))
    expect (survey.tied_count(route) == 0) == (routes.size == 1)
  } else {
    expect routes.is_empty()
  }
}
