import ./board { Grid }
import ./reading { Note, drawn_model, expect_clear_lines, notes, tiles }
import ./samples { board_of, model_of, random_board, svg_of }

test "the plan lists the numbers that it uses, and how many of each" {
  board = board_of("3113 1111 331*")
  expect notes(svg_of(draw(board, :standard), board.grid)).map(note => note.words)
    == ["Number 1: 7 squares", "Number 3: 4 squares"]
}

fn expect_faithful_plan(board: Board, level: Level) {
  svg = svg_of(draw(board, level), board.grid)
  expect drawn_model(svg) == model_of(board)

  painted = tiles(svg)
  var wanted = List<Note>()
  for number in 1..=9 {
    first = painted.first_where(tile => tile.number == number) else continue
    count = painted.count(tile => tile.number == number)
    expect painted.all(tile => (tile.fill == first.fill) == (tile.number == number))
    amount = if count == 1 { "1 square" } else { "{count} squares" }
    wanted.push(Note { color: first.fill, numeral: "", words: "Number {number}: {amount}" })
  }

  expect notes(svg) == wanted
  expect_clear_lines(svg)
}

test "each number has its own color, and its note counts the squares" (
  grid: Grid,
  level: Level,
  seed: u64,
) {
  expect_faithful_plan(random_board(grid, seed), level)
}

test "the plan is faithful with all nine numbers" {
  expect_faithful_plan(board_of("9876543219 1111111111 123451234*"), each(Level.all))
}
