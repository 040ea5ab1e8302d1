import ./key
import ./plan
import ./reading {
  command_lines, drawn_name, expect_clear_lines, grid_corner, labels, note_places, page_size,
  shown_size, tiles,
}
import ./samples { board_of, longest_recipe, quick_maze, random_board, shapes, svg_of }
import ./trap_map

fn blank_sheet(grid: Grid, note_count: Size = 1) -> Text {
  drawing = squares(random_board(grid, 1), small_number_size, _ => off_route)
  notes = List.filled(note_count, swatch_note(on_route.fill, "A note"))
  svg_of(Sheet { title: "Title", subtitle: "Subtitle", drawing, notes, note_width: 200 }, grid)
}

test "the labels at the edges name each square as the words do" {
  grid = Grid { rows: each(3, 10), columns: each(4, 10) }
  svg = blank_sheet(grid)
  for square in 0..grid.size() {
    name = "{Char(u8(65 + square % grid.columns))}{square / grid.columns + 1}"
    expect drawn_name(svg, square) == name and grid.square_name(square) == name
  }
}

test "the rabbit is at the top left, and the carrot at the bottom right" {
  svg = blank_sheet(Grid { rows: 3, columns: 4 })
  groups = svg.split_text("<g transform=\"translate").list()
  places_of = [rabbit, carrot].map(art => {
    groups.filter(group => group.contains(art.xml())).map(group => group.cut('"').0)
  })

  expect places_of == [["(50 50)"], ["(350 250)"]]
}

test "the squares, labels and notes are on the page, and no note covers another" {
  svg = blank_sheet(Grid { rows: each(3, 10), columns: each(3, 7, 10) }, each(1, 4, 9, 50))
  (width, height) = page_size(svg)
  (left, top) = grid_corner(svg)
  painted = tiles(svg)
  (right, bottom) = (F64(painted[painted.size - 1].x + 50), F64(painted[painted.size - 1].y + 50))
  expect left > 0.0 and top > 0.0 and left + right < width
  for label in labels(svg) { expect left + label.x > 20.0 and top + label.y > 20.0 }

  places = note_places(svg)
  for i, (x, y) in places {
    expect 0.0 < left + x <= width - 200.0 and bottom + 11.0 < y < height - top - 11.0
    for (other_x, other_y) in places[..i] {
      expect (x - other_x).abs() >= 200.0 or (y - other_y).abs() >= 22.0
    }
  }
}

fn expect_whole_command(recipe: Recipe) {
  svg = plan.draw(random_board(recipe.request.grid, 1), recipe.request.level).svg(recipe)
  lines = command_lines(svg)
  expect lines.join("") == recipe.command()
  expect lines[1..].all(line => line.starts_with("--"))
  expect_clear_lines(svg)
}

test "any command stays whole and on the page" (recipe: Recipe) { expect_whole_command(recipe) }

test "the longest command stays whole and on the page" {
  grid = Grid { rows: 10, columns: each(3..=10) }
  expect_whole_command(longest_recipe(grid, each(0, grid.goal())))
}

// Browsers leave margins of up to half an inch. A4 is the narrower paper, and Letter the shorter.
fn expect_one_page(svg: Str) {
  (room_across, room_down) = ((8.27 - 1.0) * 96.0, (11.0 - 1.0) * 96.0)
  (width, height) = shown_size(svg)
  expect width <= room_across and height <= room_down

  // It's shrunk evenly, to the nearest pixel, and hardly more than it has to be.
  (full_width, full_height) = page_size(svg)
  expect (width - height * full_width / full_height).abs() <= 1.0
    or (height - width * full_height / full_width).abs() <= 1.0
  expect width > 0.98 * room_across or height > 0.98 * room_down
}

test "a sheet of any size fits one page, however much is written below its grid" {
  grid = Grid { rows: each(3..=10), columns: each(3..=10) }
  notes = List.filled(each(1, 20, 99), plain_note("A note"))
  drawn = Sheet { title: "Title", subtitle: "", drawing: "", notes, note_width: each(200, 600) }
  expect_one_page(drawn.svg(longest_recipe(grid, each(0, grid.goal()))))
}

test "the three sheets of a maze each fit one page" {
  (made, recipe) = quick_maze(each(shapes), :standard)
  for drawn in [plan.draw(made.board, made.level), key.draw(made), trap_map.draw(made)] {
    expect_one_page(drawn.svg(recipe))
  }
}

// From 0 for black to 255 for white.
fn brightness(color: Str) -> Int {
  if color == "white" { return 255 }
  rgb = Int(color[1..].parse_digits(16) else panic("a color can't be read"))
  (299 * (rgb >> 16) + 587 * ((rgb >> 8) & 255) + 114 * (rgb & 255)) / 1000
}

fn expect_contrast(svg: Str, at_least: Int) {
  for tile in tiles(svg).filter(one => one.number > 0) {
    color = tile.ink else panic("a number has no color")
    expect (brightness(color) - brightness(tile.fill)).abs() >= at_least
  }
}

test "every number stands out from its square" {
  board = board_of("9876543219 1111111111 123451234*")
  expect_contrast(svg_of(plan.draw(board, :standard), board.grid), 125)

  // These fade the numbers that are off the route, on purpose.
  (made, recipe) = quick_maze(Grid { rows: 6, columns: 6 }, :standard)
  for drawn in [key.draw(made), trap_map.draw(made)] { expect_contrast(drawn.svg(recipe), 80) }
}
