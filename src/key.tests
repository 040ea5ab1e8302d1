import ./marks { covered_heads }
import ./maze { Level }
import ./reading {
  Note, drawn_arcs, drawn_model, drawn_name, expect_clear_lines, notes, points_after, tiles,
}
import ./samples { board_of, quick_maze, shapes, svg_of }

fn key_of(grid: Grid, level: Level) -> Text {
  (made, recipe) = quick_maze(grid, level)
  draw(made).svg(recipe)
}

test "the arcs and the words give the only shortest route through the drawn numbers" {
  grid = each(shapes)
  svg = key_of(grid, each(Level.all))
  route = drawn_model(svg).only_shortest_route()
  drawn = drawn_arcs(svg)
  expect drawn.size == route.size - 1 and svg.contains("in {drawn.size} jumps")
  instructions = notes(svg)
  expect instructions.size == drawn.size
  for i, arc in drawn {
    expect (arc.number, arc.from, arc.to) == (i + 1, route[i], route[i + 1])

    step = arc.to - arc.from
    words = if step >= grid.columns {
      "{step / grid.columns} down"
    } else if step <= -grid.columns {
      "{-step / grid.columns} up"
    } else if step > 0 {
      "{step} right"
    } else {
      "{-step} left"
    }

    sentence = "{drawn_name(svg, arc.from)}, {words} to {drawn_name(svg, arc.to)}"
    expect instructions[i] == Note { color: arc.color, numeral: "{i + 1}", words: sentence }
  }
}

test "the key says how hard the drawn maze is, clear of its other words" {
  svg = key_of(each(shapes), each(Level.all))
  expect drawn_model(svg).difficulty_lines().any(line => svg.contains(">{line}</text>"))
  expect_clear_lines(svg)
}

test "the bright squares are just those of the route" {
  svg = key_of(each(shapes), each(Level.all))
  route = drawn_model(svg).only_shortest_route()
  for square, tile in tiles(svg) { expect (tile.fill == on_route.fill) == route.has(square) }
}

test "no badge covers another" {
  spots =
    points_after(key_of(each(shapes), each(Level.all)), "class=\"badge\" transform=\"translate(")
  for i, (x, y) in spots {
    for (other_x, other_y) in spots[..i] { expect (x - other_x).hypot(y - other_y) >= 22.0 }
  }
}

test "a jump's arrowhead shows where two later jumps pass over it" {
  // Jump 2 lands on A6, which jumps 4 and 5 go past.
  rows = "9525888 7532832 4112617 1642252 5151245 4514532 3446115 1241477 4881378 442876*"
  made = Maze.of(board_of(rows), :standard)
  expect covered_heads(svg_of(draw(made), made.board.grid)) == []
}
