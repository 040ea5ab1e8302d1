import ./maze { Level }
import ./reading { drawn_arcs, drawn_model, points_after }
import ./samples { quick_maze, shapes }

fn key_of(grid: Grid, level: Level) -> Text {
  (made, recipe) = quick_maze(grid, level)
  draw(made).svg(recipe)
}

test "the arcs and the words give the only shortest route through the drawn numbers" {
  grid = each(shapes)
  svg = key_of(grid, each(Level.all))
  [route] = drawn_model(svg).shortest_routes() else panic("there should be one shortest route")
  drawn = drawn_arcs(svg)
  expect drawn.size == route.size - 1 and svg.contains("in {drawn.size} jumps")
  for i, arc in drawn {
    expect (arc.number, arc.from, arc.to) == (i + 1, route[i], route[i + 1])

    step = arc.to - arc.from
    words = if step >= grid.columns {
      "{step / grid.columns} down"
    } else if step <= -grid.columns {
      "{-step / grid.columns} up"
    } else if step > 0 {
      "{step} right"
    } else {
      "{-step} left"
    }

    expect svg.contains(">{square_name(grid, arc.from)}, {words} to {square_name(grid, arc.to)}<")
  }
}

test "no badge covers another" {
  spots =
    points_after(key_of(each(shapes), each(Level.all)), "class=\"badge\" transform=\"translate(")
  for i, (x, y) in spots {
    for (other_x, other_y) in spots[..i] { expect (x - other_x).hypot(y - other_y) >= 22.0 }
  }
}
