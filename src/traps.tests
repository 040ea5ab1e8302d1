import ./board { Grid }
import ./model { Model }
import ./samples { model_of, random_board }

fn expect_trails(model: Model, route: [Int], trails: [FalseTrail], is_backward: Bool) {
  expect trails.map(trail => (Int(trail.fork), Int(trail.depth)))
    == model.false_trails(route, is_backward)

  for trail in trails {
    walk = trail.squares.map(square => Int(square))
    passed = if is_backward { route.last_items(trail.fork + 1) } else { route[..=trail.fork] }
    expect walk[0] == if is_backward { passed[0] } else { passed[trail.fork] }
    for i in 1..walk.size { expect model.choices(walk[i - 1], is_backward).has(walk[i]) }
    end = walk[walk.size - 1]
    expect passed.has(end)
      or walk[..walk.size - 1].has(end)
      or model.choices(end, is_backward) == []
  }
}

test "false trails agree with the model, in both directions" {
  grid =
    each(Grid { rows: 4, columns: 4 }, Grid { rows: 3, columns: 7 }, Grid { rows: 6, columns: 5 })
  var forward_count = 0, backward_count = 0
  for seed in 0..300 {
    board = random_board(grid, u64(seed))
    survey = Survey.of(board)
    route = survey.route() else continue
    traps = Traps.of(survey, route)
    squares = route.map(square => Int(square))
    expect_trails(model_of(board), squares, traps.forward, is_backward: false)
    expect_trails(model_of(board), squares, traps.backward, is_backward: true)
    forward_count += traps.forward.size
    backward_count += traps.backward.size
  }

  expect forward_count > 10 and backward_count > 10
}
