// Boards for the tests to share.
import random
import ./board { Board, Grid, Length, max_length }
import ./limits { JumpRange, Limits }
import ./maze { Level, Maze }
import ./model { Model }
import ./recipe { Recipe }
import ./repaint { Repaint }
import ./search { Request }
import ./sheet { Sheet }

// Reads rows of digits, such as "121 111 11*".
pub fn board_of(picture: Str) -> Board {
  rows = picture.words().list()
  numbers: List<Length> = picture.bytes.filter_map(byte => Length.of(Int(byte) - Int('0')))
  Board { grid: Grid { rows: rows.size, columns: rows[0].size }, numbers }
}

// The maze of --seed 1.
pub const seed_1_rows = "512241 423145 531312 441242 233243 44412*"

// A maze with long false trails from both ends, and a wander of over a million.
pub const deep_trap_rows = """
  5255774867 6153567241 7821475213 1763131585 8572425182
  6875455576 7611415673 1764265235 1762245816 444932451*
  """

pub fn random_board(grid: Grid, seed: u64) -> Board {
  var rng = random.new(seed)
  Board.random(grid, max_length, edit rng)
}

pub fn model_of(board: Board) -> Model {
  Model { columns: board.grid.columns, numbers: board.numbers.map(number => Int(number)) + [0] }
}

pub const shapes = [
  Grid { rows: 3, columns: 8 },
  Grid { rows: 5, columns: 4 },
  Grid { rows: 7, columns: 7 },
]

pub fn quick_maze(grid: Grid, level: Level) -> (Maze, Recipe) {
  request = Request { grid, level, seed: 5, changes: 4000 }
  (search.make_maze(request) else panic("no maze was found"), Recipe(request))
}

// Every option is as long as it can be.
pub fn longest_recipe(grid: Grid, repaint_count: Size) -> Recipe {
  request = Request {
    grid,
    level: :beginner,
    limits: Limits { jumps: JumpRange { fewest: 98, most: 99 }, longest: 9, wander: 1_000_000 },
    seed: u64.max_value(),
    changes: Int.max_value(),
  }

  repaints = List.filled_by(repaint_count, square => {
    Repaint { row: grid.row(square), column: grid.column(square), number: 1 }
  })

  Recipe(request, repaints)
}

// A picture of a board that no search made.
pub fn svg_of(drawn: Sheet, grid: Grid) -> Text {
  drawn.svg(Recipe(Request { grid, level: :standard, seed: 0, changes: 1 }))
}
