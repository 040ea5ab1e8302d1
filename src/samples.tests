// Boards for the tests to share.
import random
import ./board { Board, Grid, Length, max_length }
import ./maze { Level, Maze }
import ./model { Model }
import ./search { Recipe }
import ./sheet { Sheet }

// Reads rows of digits, such as "121 111 11*".
pub fn board_of(picture: Str) -> Board {
  rows = picture.words().list()
  numbers: List<Length> = picture.bytes.filter_map(byte => Length.of(Int(byte) - Int('0')))
  Board { grid: Grid { rows: rows.size, columns: rows[0].size }, numbers }
}

pub fn random_board(grid: Grid, seed: u64) -> Board {
  var rng = random.new(seed)
  Board.random(grid, max_length, edit rng)
}

pub fn model_of(board: Board) -> Model {
  Model { columns: board.grid.columns, numbers: board.numbers.map(number => Int(number)) + [0] }
}

pub const shapes = [
  Grid { rows: 3, columns: 8 },
  Grid { rows: 5, columns: 4 },
  Grid { rows: 7, columns: 7 },
]

pub fn quick_maze(grid: Grid, level: Level) -> (Maze, Recipe) {
  recipe = Recipe { grid, level, seed: 5, changes: 4000 }
  (search.make_maze(recipe) else panic("no maze was found"), recipe)
}

// A picture of a board that no search made.
pub fn svg_of(drawn: Sheet, grid: Grid) -> Text {
  drawn.svg(Recipe { grid, level: :standard, seed: 0, changes: 1 })
}
