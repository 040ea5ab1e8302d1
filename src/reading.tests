// Reads a picture back, by where things are on the page.
import ./model { Model }

pub fn between(text: Str, opening: Str, closing: Str) -> Str? {
  (try text.cut_text(opening).1).cut_text(closing).0
}

pub data Tile { x: Int, y: Int, fill: Text, number: Int, ink: Text? }

pub fn tiles(svg: Str) -> List<Tile> {
  var found = List<Tile>()
  for group in svg.split_text("<g transform=\"translate") {
    if not group.contains("class=\"square\"") { continue }
    found.push(tile(group) else panic("a square can't be read"))
  }

  found.sorted_by(one => (one.y, one.x))
}

fn tile(group: Str) -> Tile? {
  digit = between(group, "class=\"number\">", "<") else "0"

  Tile {
    x: try (try between(group, "(", " ")).to_int(),
    y: try (try between(group, " ", ")")).to_int(),
    fill: try between(group, "fill=\"", "\""),
    number: try digit.to_int(),
    ink: if digit == "0" { none } else { between(try group.cut_text("<text").1, "fill=\"", "\"") },
  }
}

pub fn drawn_model(svg: Str) -> Model {
  all = tiles(svg)
  Model { columns: all.count(one => one.y == all[0].y), numbers: all.map(one => one.number) }
}

// The point that follows each `marker`, such as the one where a path begins.
pub fn points_after(svg: Str, marker: Str) -> List<(F64, F64)> {
  svg.split_text(marker).list()[1..].map(rest => {
    [x, y, ..] = rest.first_bytes(20).replace(")", " ").words().filter_map(word => word.to_float())
      else panic("a point can't be read")
    (x, y)
  })
}

pub data DrawnArc { number: Int, from: Int, to: Int, color: Text }

// The arcs that have a badge, each with the squares that its tail and its tip lie in.
pub fn drawn_arcs(svg: Str) -> List<DrawnArc> {
  all = tiles(svg)
  tails = points_after(svg, "class=\"arc\" d=\"M")
  tips = points_after(svg, "class=\"head\" d=\"M")
  var found = List<DrawnArc>()
  for i, badge in svg.split_text("class=\"badge\"").list()[1..] {
    found.push(DrawnArc {
      number: between(badge, "fill=\"white\">", "<")?.to_int() else panic("a badge has no number"),
      from: square_at(all, tails[i]),
      to: square_at(all, tips[i]),
      color: between(badge, "fill=\"", "\"") else panic("a badge has no color"),
    })
  }

  found
}

fn square_at(all: [Tile], point: (F64, F64)) -> Int {
  all.find_where(one => (F64(one.x) - point.0).abs() < 48.0 and (F64(one.y) - point.1).abs() < 48.0)
    else panic("an arc ends outside every square")
}

// A line below the grid: its words, and the color of any swatch, arrow or numeral before them.
pub data Note { color: Text?, numeral: Text, words: Text }

pub fn notes(svg: Str) -> List<Note> {
  note_groups(svg).map(group => note(group) else panic("a note can't be read"))
}

fn note_groups(svg: Str) -> List<Str> {
  (_, some(section)) = svg.cut_text("<g font-size=\"15\">") else panic("there are no notes")
  copy section.split_text("<g transform=\"translate").list()[1..]
}

fn note(group: Str) -> Note? {
  (mark, rest) = group.cut_text("<text x=\"32\" y=\"5\">")
  Note {
    color: between(mark, "fill=\"#", "\"").map(digits => "#{digits}"),
    numeral: between(between(mark, "<text", "/text>") else "", ">", "<") else "",
    words: (try rest).cut('<').0,
  }
}

pub fn note_places(svg: Str) -> List<(F64, F64)> {
  note_groups(svg).flat_map(group => points_after(group.cut(')').0, "("))
}

// The room that some words take on the page.
data Extent { left: F64, top: F64, right: F64, bottom: F64 }

// In ems, and enough for DejaVu Sans, a wide font that may stand in for Helvetica.
table width_of(letter: Char) -> F64 {
  ' '       => 0.32
  'A'..='Z' => 0.78
  '0'..='9' => 0.64
  else      => 0.58
}

fn attribute(tag: Str, name: Str) -> F64? { between(tag, " {name}=\"", "\"")?.to_float() }

// The extent of each line of text from the notes on, measured from the grid's top left corner.
fn extents_below_grid(svg: Str) -> List<Extent> {
  (_, some(section)) = svg.cut_text("<g font-size=\"15\">") else panic("there are no notes")
  var extents = List<Extent>(), origin = (0.0, 0.0)
  for piece in section.split_text("</text>") {
    (before, some(text)) = piece.cut_text("<text") else continue
    lines = text.replace("</tspan>", "").split_text("<tspan").map(line => "{line}")

    // A note may have several texts in one group.
    if before.contains("</g>") { origin = (0.0, 0.0) }
    origin = points_after(before, "translate(").last() else origin
    (x, y) = origin
    size = attribute(lines[0], "font-size") else 15.0
    var baseline = y + (attribute(lines[0], "y") else panic("a text has no y"))
    for line in lines {
      (tag, some(words)) = line.cut('>') else panic("a text can't be read")
      anchor = x + (attribute(tag, "x") else panic("a text has no x"))
      baseline += attribute(tag, "dy") else 0.0
      width = size * words.char_list().sum(letter => width_of(letter))
      left = if tag.contains("text-anchor=\"end\"") { anchor - width } else { anchor }
      extents.push(Extent {
        left,
        top: baseline - size,
        right: left + width,
        bottom: baseline + size / 3.0,
      })
    }
  }

  extents
}

// The width and height of the page, in the units that it's drawn in.
pub fn page_size(svg: Str) -> (F64, F64) {
  size = between(svg, "viewBox=\"0 0 ", "\"") else panic("a picture has no viewBox")
  [width, height] =
    size.words().filter_map(word => word.to_float()) else panic("a viewBox can't be read")
  (width, height)
}

// Where the grid's top left corner is on the page.
pub fn grid_corner(svg: Str) -> (F64, F64) {
  points_after(svg.cut_text("<text").0, "translate(")[0]
}

// The width and height at which a picture is shown and printed, in 96ths of an inch.
pub fn shown_size(svg: Str) -> (F64, F64) {
  tag = svg.cut('>').0
  (
    attribute(tag, "width") else panic("a picture has no width"),
    attribute(tag, "height") else panic("a picture has no height"),
  )
}

// The lines of the last text on the page, which is the command.
pub fn command_lines(svg: Str) -> List<Text> {
  pieces = svg.split_text("<text").list()
  pieces[pieces.size - 1].split_text("<tspan")
    .map(line => "{between(line, ">", "<") else panic("a line can't be read")}")
}

// All the words below the grid are on the page, and clear of the squares and of each other.
pub fn expect_clear_lines(svg: Str) {
  (width, height) = page_size(svg)
  (x, y) = grid_corner(svg)
  painted = tiles(svg)
  extents = extents_below_grid(svg)
  expect extents.size > note_groups(svg).size
  for i, one in extents {
    expect x + one.left > 0.0 and x + one.right < width and y + one.bottom < height
    expect one.top > F64(painted[painted.size - 1].y + 50)
    for other in extents[..i] {
      is_beside = one.right < other.left or other.right < one.left
      expect is_beside or one.bottom < other.top or other.bottom < one.top
    }
  }
}

// The letter of a column or the number of a row, and where its middle is.
pub data Label { x: F64, y: F64, text: Text }

pub fn labels(svg: Str) -> List<Label> {
  svg.split_text("<g transform=\"translate").filter_map(group => {
    text = try between(group, ")\"><text>", "<")
    (x, baseline) = points_after(group.cut(')').0, "(")[0]
    Label { x, y: baseline - 6.0, text }
  })
}

// A square's name, from the label that is drawn above its column and the one beside its row.
pub fn drawn_name(svg: Str, square: Int) -> Text {
  at = tiles(svg)[square]
  var column = "", row = ""
  for label in labels(svg) {
    if label.y < 0.0 and (label.x - F64(at.x)).abs() < 20.0 { column += label.text }
    if label.x < 0.0 and (label.y - F64(at.y)).abs() < 20.0 { row += label.text }
  }

  column + row
}
