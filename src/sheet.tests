import ./reading { drawn_name, labels, note_places, points_after, tiles }
import ./samples { random_board, svg_of }

fn blank_sheet(grid: Grid, note_count: Size = 1) -> Text {
  drawing = squares(random_board(grid, 1), 36, _ => off_route)
  notes = List.filled(note_count, swatch_note(on_route.fill, "A note"))
  svg_of(Sheet { title: "Title", subtitle: "Subtitle", drawing, notes, note_width: 200 }, grid)
}

test "the labels at the edges name each square as the words do" {
  grid = Grid { rows: each(3, 10), columns: each(4, 10) }
  svg = blank_sheet(grid)
  for square in 0..grid.size() {
    name = "{Char(u8(65 + square % grid.columns))}{square / grid.columns + 1}"
    expect drawn_name(svg, square) == name and wording.square_name(grid, square) == name
  }
}

test "the rabbit is at the top left, and the carrot at the bottom right" {
  svg = blank_sheet(Grid { rows: 3, columns: 4 })
  groups = svg.split_text("<g transform=\"translate").list()
  places_of = [rabbit, carrot].map(art => {
    groups.filter(group => group.contains(art.xml())).map(group => group.cut('"').0)
  })

  expect places_of == [["(50 50)"], ["(350 250)"]]
}

test "the squares, labels and notes are on the page, and no note covers another" {
  svg = blank_sheet(Grid { rows: each(3, 10), columns: each(3, 7, 10) }, each(1, 4, 9, 50))
  (width, height) = points_after(svg.cut_text("\" width=").0, "viewBox=\"0 0 ")[0]
  (left, top) = points_after(svg.cut_text("<text").0, "translate(")[0]
  painted = tiles(svg)
  (right, bottom) = (F64(painted[painted.size - 1].x + 50), F64(painted[painted.size - 1].y + 50))
  expect left > 0.0 and top > 0.0 and left + right < width
  for label in labels(svg) { expect left + label.x > 20.0 and top + label.y > 20.0 }

  places = note_places(svg)
  for i, (x, y) in places {
    expect 0.0 < left + x <= width - 200.0 and bottom + 11.0 < y < height - top - 11.0
    for (other_x, other_y) in places[..i] {
      expect (x - other_x).abs() >= 200.0 or (y - other_y).abs() >= 22.0
    }
  }
}
