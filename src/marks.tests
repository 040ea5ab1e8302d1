// Reads back what is painted over a picture's squares, to find what a person can still see.
import vectors { Vec2, vec2 }
import ./reading { between, expect_clear_lines, labels, tiles }

pub type Point = Vec2<F64>
pub type Kind = line | head | badge

// Its paint goes as far as `reach` from the path through its points. A head is filled, too.
pub data Mark { kind: Kind, is_outline: Bool, points: List<Point>, reach: F64 }

// In the order that they are painted. They follow the last square, whose group ends a line.
pub fn marks_of(svg: Str) -> List<Mark> {
  drawing = between(svg, "\n</g>\n</g>\n", "<g font-size=\"15\">") else panic("no drawing")
  drawing.lines()
    .filter(line => not line.is_blank())
    .map(line => mark(line) else panic("a mark can't be read"))
}

fn mark(line: Str) -> Mark? {
  reach = (try (between(line, "stroke-width=\"", "\"") else "0").to_float()) / 2.0
  if line.contains("class=\"badge\"") {
    radius = try (try between(line, " r=\"", "\"")).to_float()
    center = points_in(try between(line, "translate(", ")"))[0]
    return Mark { kind: :badge, is_outline: false, points: [center], reach: radius + reach }
  }

  is_outline = line.contains("stroke=\"white\"")
  path = try between(line, " d=\"", "\"")
  [first, second, third] = points_in(path) else return none
  if path.contains("L") {
    return Mark { kind: :head, is_outline, points: [first, second, third, first], reach }
  }

  points = List.filled_by(17, step => {
    t = F64(step) / 16.0
    first.mix(second, t).mix(second.mix(third, t), t)
  })

  Mark { kind: :line, is_outline, points, reach }
}

fn points_in(text: Str) -> List<Point> {
  numbers = text.split_in(ascii_set(" MQLz")).filter_map(word => word.to_float())
  List.filled_by(numbers.size / 2, i => vec2(numbers[2 * i], numbers[2 * i + 1]))
}

// How far this point is from the mark's paint, which is negative if it is covered.
pub fn Mark.gap(self, point: Point) -> F64 {
  var nearest = (point - @points[0]).length(), turns = 0
  for i in 1..@points.size {
    (edge, offset) = (@points[i] - @points[i - 1], point - @points[i - 1])
    share = (offset.dot(edge) / edge.length_squared()).clamp(0.0, 1.0)
    nearest = min(nearest, (offset - edge.scale(share)).length())
    turns += if edge.cross(offset) > 0.0 { 1 } else { -1 }
  }

  is_inside = @kind is :head and turns.abs() == 3
  (if is_inside { -nearest } else { nearest }) - @reach
}

// The arrowheads, counted from 1, that have anything painted over them other than an arrowhead.
// Two of those can only meet on a square where both of their jumps land.
pub fn covered_heads(svg: Str) -> List<Int> {
  all = marks_of(svg)
  var covered = List<Int>(), count = 0
  for i, head in all {
    if not head.is_arrowhead() { continue }
    count += 1
    middle = (head.points[0] + head.points[1] + head.points[2]).scale(1.0 / 3.0)
    spots = head.points[..3].map(corner => middle.mix(corner, 0.7)) + [middle]
    for later in all[i + 1..] {
      if not later.is_arrowhead() and spots.any(spot => later.gap(spot) < 0.0) {
        _ = covered.push_unique(count)
      }
    }
  }

  if count == 0 { panic("there are no arrowheads") }
  covered
}

fn Mark.is_arrowhead(self) -> Bool { @kind is :head and not @is_outline }

// The arcs, counted from 1, that lie under another from end to end.
pub fn hidden_arcs(svg: Str) -> List<Int> {
  lines = marks_of(svg).filter(one => one.kind is :line and one.is_outline)
  if lines.is_empty() { panic("there are no arcs") }
  var hidden = List<Int>()
  for i, line in lines {
    if lines[i + 1..].any(later => line.points.all(point => later.gap(point) < 0.0)) {
      hidden.push(i + 1)
    }
  }

  hidden
}

// The labels of rows and columns that a mark touches.
pub fn covered_labels(svg: Str) -> List<Text> {
  all = marks_of(svg)
  labels(svg).filter(label => is_covered(all, vec2(label.x, label.y))).map(label => label.text)
}

// The squares where a mark touches the middle of the number. The rabbit holds its number lower.
pub fn covered_numbers(svg: Str) -> List<Int> {
  all = marks_of(svg)
  var covered = List<Int>()
  for square, tile in tiles(svg) {
    y = if square == 0 { tile.y + 22 } else { tile.y }
    if is_covered(all, vec2(F64(tile.x), F64(y))) { covered.push(square) }
  }

  covered
}

fn is_covered(all: [Mark], middle: Point) -> Bool { all.any(one => one.gap(middle) < 9.0) }

pub fn expect_clear_writing(svg: Str) {
  expect covered_labels(svg) == []
  expect covered_numbers(svg) == []
}

// Nothing that a reader needs is hidden, on the grid or below it.
pub fn expect_clear_sheet(svg: Str) {
  expect covered_heads(svg) == []
  expect hidden_arcs(svg) == []
  expect_clear_writing(svg)
  expect_clear_lines(svg)
}
