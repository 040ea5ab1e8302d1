import ./board { Grid }
import ./samples { board_of, model_of, random_board }

test "a board is a maze just when the model says so" {
  var outcomes = Set<Flaw?>()
  for seed in 0..3000 {
    board = random_board(Grid { rows: 3, columns: 4 }, u64(seed))
    model = model_of(board)
    for level in Level.all {
      flaw: Flaw? = if model.reached_from(0).size < 12 {
        :unreached_square
      } else if model.shortest_routes().size > 1 {
        :tied_routes
      } else if level is :beginner and model.dead_ends().size > 0 {
        :traps_a_beginner
      } else {
        none
      }

      expect flaw_of(board, level) == flaw
      outcomes.add(flaw)
    }
  }

  expect outcomes.size == 4  // Each flaw came up, and so did a good maze.
}

fn flaw_of(board: Board, level: Level) -> Flaw? {
  _ = Maze.of(board, level) catch flaw { return flaw }
  none
}

expect Maze.of(board_of("111 111 11*"), :standard) fails :tied_routes
expect Maze.of(board_of("111 112 12*"), :standard) fails :unreached_square
