// Puts new numbers on some squares of a maze that was already made.
import ./board { Board, Grid, Length, Line, Square, column_letters, name_at }
import ./maze { Maze }

pub data Repaint { row: Line, column: Line, number: Length }

pub Repaint is Shown {
  fn text(self) -> Text { "{name_at(@row, @column)}={@number}" }
}

pub Repaint is FromText {
  misfit = "has to be a square as it's named on the plan and a number from 1 to 9, such as B4=3"

  fn read(text: Str) -> Repaint? {
    (name, some(digit)) = text.cut('=') else return none
    column = try Line.of(try column_letters.find(try name.get(0)))
    row = try Line.of(Int(try u8.of(try name[1..].to_int())) - 1)
    repaint = Repaint { row, column, number: try Length.of(try digit.to_int()) }

    // A sign or a leading zero would get this far.
    if "{repaint}" == text { repaint } else { none }
  }
}

fn Repaint.square(self, grid: Grid) -> Square { @row * grid.columns + @column }

pub table Mistake | message: LogLine {
  off_the_grid    | "that square is off the grid"
  on_the_goal     | "that's the carrot's square, which has no number"
  allows_no_jump  | "every jump of that length would leave the grid"
  given_twice     | "that square was given twice"
}

pub data Misfit { repaint: Repaint, mistake: Mistake }

// Each names its own numbered square, from which a jump of that length stays on the grid.
spec fn all_fit(repaints: [Repaint], grid: Grid) -> Bool {
  every i, one in repaints {
    one.row < grid.rows
      and one.column < grid.columns
      and not (one.row == grid.rows - 1 and one.column == grid.columns - 1)
      and (one.row - one.number >= 0
        or one.row + one.number < grid.rows
        or one.column - one.number >= 0
        or one.column + one.number < grid.columns)
      and every j in 0..i {
        repaints[j].row != one.row or repaints[j].column != one.column
      }
  }
}

// Each named square has its new number, and every other square has its old one.
spec fn is_repainted(board: Board, original: Board, repaints: [Repaint]) -> Bool {
  board.grid == original.grid
    and (every one in repaints {
      board.numbers.get(one.row * board.grid.columns + one.column) == one.number
    })
    and every square in 0..original.numbers.size {
      board.numbers.get(square) == original.numbers[square]
        or any one in repaints { one.row * board.grid.columns + one.column == square }
    }
}

// Fails for what is wrong whichever maze is on the grid.
pub fn check_fit(repaints: [Repaint], grid: Grid) {
  claim succeeds == all_fit(repaints, grid)

  for i, repaint in repaints {
    if mistake_in(repaint, repaints[..i], grid) is some(mistake) {
      fail Misfit { repaint, mistake }
    }
  }
}

fn mistake_in(repaint: Repaint, earlier: [Repaint], grid: Grid) -> Mistake? {
  if repaint.row >= grid.rows or repaint.column >= grid.columns { return :off_the_grid }
  if repaint.square(grid) == grid.goal() { return :on_the_goal }
  if repaint.number > grid.longest_jump(repaint.square(grid)) { return :allows_no_jump }
  if earlier.any(other => other.row == repaint.row and other.column == repaint.column) {
    return :given_twice
  }

  none
}

// The repaints all change together, so only the finished board is checked. Fails with a maze.Flaw
// if that breaks any rule or limit that the original keeps.
pub fn apply(original: Maze, repaints: [Repaint]) -> Maze {
  claim if succeeds and all_fit(repaints, original.board.grid) {
    is_repainted(result.board, original.board, repaints)
  }

  claim if succeeds {
    result.level == original.level and result.limits == original.limits
  }

  Maze.of(painted_over(original.board, repaints), original.level, original.limits)
}

fn painted_over(original: Board, repaints: [Repaint]) -> Board {
  claim if all_fit(repaints, original.grid) { is_repainted(result, original, repaints) }

  var board = original
  for repaint in repaints { board.numbers[repaint.square(board.grid)] = repaint.number }
  board
}
