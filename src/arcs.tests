import random
import ./key
import ./marks { covered_heads, expect_clear_sheet, expect_clear_writing, hidden_arcs }
import ./maze { Level, Maze }
import ./reading { between, points_after }
import ./recipe { Recipe }
import ./samples { board_of, quick_maze, random_board, shapes, svg_of }
import ./search { Request }
import ./trap_map

// The point at `t` on each arc, from the three points that are written in the picture.
fn points_along(svg: Str, t: F64) -> List<(F64, F64)> {
  tips = points_after(svg, "class=\"head\" d=\"M")
  var found = List<(F64, F64)>()
  for i, path in svg.split_text("class=\"arc\" d=\"M").list()[1..] {
    [x, y, control_x, control_y, ..] = path.cut('"').0
        .replace("Q", "")
        .words()
        .filter_map(word => word.to_float())
      else panic("an arc can't be read")
    (first, second, third) = ((1.0 - t) * (1.0 - t), 2.0 * t * (1.0 - t), t * t)
    found.push(
      (
        first * x + second * control_x + third * tips[i].0,
        first * y + second * control_y + third * tips[i].1,
      )
    )
  }

  found
}

fn distance(from: (F64, F64), to: (F64, F64)) -> F64 { (from.0 - to.0).hypot(from.1 - to.1) }

fn colors_after(svg: Str, marker: Str) -> List<Text> {
  svg.split_text(marker)
    .list()[1..]
    .map(rest => "#{between(rest, "=\"#", "\"") else panic("no color")}")
}

test "each badge sits on its own arc, and they share a color" {
  (made, _) = quick_maze(each(shapes), each(Level.all))
  jumps = along(made.route, i => "#{i.hex(6)}")
  svg = draw(made.board.grid, jumps).xml()
  for part in ["arc", "head", "badge"] {
    expect colors_after(svg, "class=\"{part}\"") == jumps.map(jump => jump.color)
  }

  curves = List.filled_by(201, step => points_along(svg, F64(step) / 200.0))
  badges = points_after(svg, "class=\"badge\" transform=\"translate(")
  expect badges.size == jumps.size
  for i, spot in badges { expect curves.any(points => distance(points[i], spot) < 2.0) }
}

test "jumps between the same two squares keep clear of each other" {
  far = each(1, 2, 5, 6, 30)
  svg = draw(Grid { rows: 6, columns: 6 }, along([0, far, 0, far], _ => "#000000")).xml()
  tops = points_along(svg, 0.5)
  for i, top in tops {
    for other in tops[..i] { expect distance(top, other) > 10.0 }
  }
}

// The key and the map, if a short search finds a maze. Those are more crowded than a tuned one's.
fn crowded_pictures(grid: Grid, level: Level, seed: u64) -> List<Text> {
  recipe = Recipe(Request { grid, level, seed, changes: 300 })
  made = search.make_maze(recipe.request) else return []
  [key.draw(made).svg(recipe), trap_map.draw(made).svg(recipe)]
}

test "every arrowhead shows" (grid: Grid, level: Level, seed: u64) {
  for svg in crowded_pictures(grid, level, seed) { expect covered_heads(svg) == [] }
}

test "every label and every square's number shows" (grid: Grid, level: Level, seed: u64) {
  for svg in crowded_pictures(grid, level, seed) { expect_clear_writing(svg) }
}

test "the pictures stay clear with the long routes and short jumps that limits can ask for" {
  sixty_jumps = """
    3376865194 2815835651 7643525742 9631241718 3576531617
    1746134382 6825265376 1751566776 8365747421 126819138*
    """
  made =
    Maze.of(board_of(each(sixty_jumps, "222212 112111 222222 211221 222222 22222*")), :standard)
  for drawn in [key.draw(made), trap_map.draw(made)] {
    expect_clear_sheet(svg_of(drawn, made.board.grid))
  }
}

// A page that shows these arcs on the largest grid.
fn picture_of(jumps: [Arc]) -> Text {
  grid = Grid { rows: 10, columns: 10 }
  squares = sheet.squares(random_board(grid, 1), sheet.small_number_size, _ => sheet.on_route)
  page = sheet.Sheet { title: "", subtitle: "", drawing: "{squares}{draw(grid, jumps)}", notes: [] }
  svg_of(page, grid)
}

test "the labels and the numbers show, however many arcs crowd an edge" {
  far = each(1..=9) * each(1, 10)
  expect_clear_writing(picture_of(along(List.filled_by(9, i => i % 2 * far), _ => "#000000")))
}

fn squares_in_row(row: Size) -> List<Square> { List.filled_by(10, column => row * 10 + column) }

test "no arc hides another, where two trails share short jumps among long ones" (seed: u64) {
  var rng = random.new(seed)
  row = rng.below(10)

  // A trail may go straight back, so four arcs can join the same two squares.
  (out, back) = (squares_in_row(row), squares_in_row(row).reversed())
  var walks: List<List<Square>> = [out, back, out, back]
  for near in max(row - 1, 0)..=min(row + 1, 9) {
    var crowd = squares_in_row(near)
    rng.shuffle(edit crowd)
    walks.push(copy crowd[..6])
  }

  expect hidden_arcs(picture_of(walks.flat_map(walk => along(walk, _ => "#000000")))) == []
}
