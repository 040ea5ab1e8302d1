// The answer key: the shortest route as numbered arcs, and the same in words.
import markup
import ./arcs { Arc }
import ./board { Board, Grid }
import ./maze { Maze }
import ./sheet { Sheet, off_route, on_route }
import ./wording

// Arcs take these in turn, which makes one easier to follow where it crosses another.
const colors: [Str; 5] = ["#c62f3b", "#1c69b8", "#22803f", "#8440b0", "#b85c00"]

pub fn draw(made: Maze) -> Sheet {
  jumps = arcs.along(made.route, i => colors[i % colors.size])
  squares = sheet.squares(made.board, sheet.small_number_size, square => {
    if made.route.has(square) { on_route } else { off_route }
  })

  Sheet {
    title: "The key",
    subtitle: "The rabbit gets there in {made.jump_count()} jumps. Every other way takes more.",
    drawing: "{squares}{arcs.draw(made.board.grid, jumps)}",
    notes: jumps.map(jump => instruction(made.board, jump)),
    note_width: 200,
    advice: wording.difficulty(made.board),
  }
}

fn instruction(board: Board, jump: Arc) -> Html {
  length = board.number(jump.from) else panic("no jump leaves the goal")
  (from, to) = (board.grid.square_name(jump.from), board.grid.square_name(jump.to))
  words = "{from}, {length} {heading(board.grid, jump)} to {to}"
  sheet.numbered_note(jump.number, jump.color, words)
}

fn heading(grid: Grid, jump: Arc) -> Str {
  if grid.row(jump.from) == grid.row(jump.to) {
    if jump.to > jump.from { "right" } else { "left" }
  } else {
    if jump.to > jump.from { "down" } else { "up" }
  }
}
