// A grid of numbers, and the jumps that they allow.
import graph { Graph }
import random

// Up to this size, every number is one digit.
const max_side = 10

pub type Side = Int where 3 <= it <= max_side

// A row or a column of the largest grid, counted from 0.
pub type Line = Int where 0 <= it < max_side

// Squares are counted from 0, in reading order.
pub type Square = Size

// How many squares a jump covers.
pub type Length = Int where 1 <= it <= max_length

pub const max_length = max_side - 1

pub const column_letters = "ABCDEFGHIJ"

pub fn column_name(column: Line) -> Str { column_letters[column..=column] }

// Squares are named as in a spreadsheet, so the start is A1.
pub fn name_at(row: Line, column: Line) -> Text { "{column_name(column)}{row + 1}" }

pub data Grid { rows: Side, columns: Side }

pub const start: Square = 0

pub fn Grid.size(self) -> Size {
  claim 9 <= result <= 100

  @rows * @columns
}

pub fn Grid.goal(self) -> Square {
  // It is the bottom right square.
  claim result == (@rows - 1) * @columns + (@columns - 1)

  @size() - 1
}

pub fn Grid.row(self, square: Square) -> Size { square / @columns }
pub fn Grid.column(self, square: Square) -> Size { square % @columns }

pub fn Grid.square_name(self, square: Square) -> Text { name_at(@row(square), @column(square)) }

// The longest jump from this square that stays on the grid.
pub fn Grid.longest_jump(self, square: Square) -> Length {
  require square < @size()

  (row, column) = (@row(square), @column(square))
  max(max(row, @rows - 1 - row), max(column, @columns - 1 - column))
}

// The goal is the last square, and the only one without a number.
pub data Board { grid: Grid, numbers: List<Length> } where numbers.size == grid.goal()

pub fn Board.number(self, square: Square) -> Length? { @numbers.get(square) }

// The rule of the game. Every claim about a maze is stated in terms of this.
pub fn Board.is_jump(self, from: Square, to: Square) -> Bool {
  length = @number(from) else return false
  down = (@grid.row(to) - @grid.row(from)).abs()
  across = (@grid.column(to) - @grid.column(from)).abs()
  to < @grid.size() and ((down == 0 and across == length) or (across == 0 and down == length))
}

// The same rule as a child sees it on the ground, with none of the helpers above.
pub proof fn jumps_are_straight_and_exact(
  board: Board,
  row: Size,
  column: Size,
  to_row: Size,
  to_column: Size,
) {
  require row < board.grid.rows, column < board.grid.columns
  require to_row < board.grid.rows, to_column < board.grid.columns

  spec from = row * board.grid.columns + column
  spec is_goal = row == board.grid.rows - 1 and column == board.grid.columns - 1
  claim board.is_jump(from, to_row * board.grid.columns + to_column)
    == (not is_goal
      and ((to_row == row and (to_column - column).abs() == board.numbers[from])
        or (to_column == column and (to_row - row).abs() == board.numbers[from])))
}

pub proof fn jumps_stay_on_the_grid(board: Board, from: Square, to: Square) {
  require board.is_jump(from, to)
  claim from < board.grid.rows * board.grid.columns and to < board.grid.rows * board.grid.columns
}

// A graph with a node for each square, and an edge for each jump.
pub fn Board.jumps(self) -> Graph {
  Graph.filled_by(@grid.size(), (edit edges, square) => {
    if @number(square) is some(length) {
      (row, column) = (@grid.row(square), @grid.column(square))
      if row >= length { edges.add(square - length * @grid.columns) }
      if column >= length { edges.add(square - length) }
      if column + length < @grid.columns { edges.add(square + length) }
      if row + length < @grid.rows { edges.add(square + length * @grid.columns) }
    }
  })
}

// A random number, up to `largest`, that allows at least one jump from this square.
pub fn Grid.random_length(self, square: Square, largest: Length, edit rng: random.Rng) -> Length {
  rng.between(1, min(@longest_jump(square), largest))
}

pub fn Board.random(grid: Grid, largest: Length, edit rng: random.Rng) -> Board {
  Board {
    grid,
    numbers: List.filled_by(grid.goal(), square => grid.random_length(square, largest, edit rng)),
  }
}
