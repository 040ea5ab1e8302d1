// Draws jumps as numbered arcs. Several jumps often share a row, so each arc takes the bend that
// keeps it clearest of the others, and each badge takes the clearest spot on its arc.
import markup
import vectors { Vec2, vec2 }
import ./board { Grid, Square, start }
import ./sheet { middle }

pub data Arc { from: Square, to: Square, number: Int, color: Text }

// An arc for each jump of a walk, numbered from 1.
pub fn along(walk: [Square], color_of: fn(Int) -> Text) -> List<Arc> {
  List.filled_by(walk.size - 1, i => {
    Arc { from: walk[i], to: walk[i + 1], number: i + 1, color: color_of(i) }
  })
}

type Point = Vec2<F64>

// A quadratic Bézier curve.
data Curve { from: Point, control: Point, to: Point }

// How far the top of an arc may be from the line through the numbers, on either side.
const bends = [36.0, -36.0, 48.0, -48.0, 60.0, -60.0, 72.0, -72.0]
const badge_spots = [0.5, 0.44, 0.56, 0.38, 0.62, 0.32, 0.68, 0.26, 0.74, 0.2, 0.14]
const badge_radius = 11.0
const arrow_length = 13.0
const sample_spacing = 10.0

pub fn draw(grid: Grid, arcs: [Arc]) -> Html {
  curves = lay_out(grid, arcs)
  spots = place_badges(curves)
  var arrows = List<Arrow>(), badges = List<Html>()
  for i, arc in arcs {
    arrows.push(arrow(curves[i], arc.color))
    badges.push(badge(spots[i], arc))
  }

  layered(arrows, badges)
}

// The heads go on top. Without its head, a jump seems to run on along an arc that passes by.
fn layered(arrows: [Arrow], badges: List<Html>) -> Html {
  lines = arrows.map(drawn => drawn.line)
  outlines = arrows.map(drawn => drawn.head_outline)
  heads = arrows.map(drawn => drawn.head)
  "{lines}{outlines}{badges}{heads}"
}

// A note that says what an arc of this color is.
pub fn note(color: Str, meaning: Str) -> Html {
  curve = Curve { from: vec2(0.0, 4.0), control: vec2(8.0, -6.0), to: vec2(25.0, 3.0) }
  sheet.marked_note(layered([arrow(curve, color)], []), meaning)
}

fn Curve.at(self, t: F64) -> Point { @from.mix(@control, t).mix(@control.mix(@to, t), t) }

// A low arc between two neighbors can be so short that its badge would hide its arrow.
fn Curve.fits_badge(self) -> Bool {
  (@to - @at(0.5)).length() >= badge_radius + arrow_length + 10.0
}

fn Curve.samples(self) -> List<Point> {
  steps = ((@to - @from).length() / sample_spacing).to_int() else panic("a curve is finite")
  List.filled_by(steps + 1, step => @at(F64(step) / F64(steps)))
}

fn center(grid: Grid, square: Square) -> Point {
  vec2(F64(middle(grid.column(square))), F64(middle(grid.row(square))))
}

fn direction(from: Point, to: Point) -> Point {
  (to - from).normalize() else panic("an arc's points are apart")
}

// How far an arc stays from the middle of a square. The rabbit and the carrot need more room.
fn clearance(grid: Grid, square: Square) -> F64 {
  if square == start or square == grid.goal() { 36.0 } else { 26.0 }
}

fn bent(grid: Grid, arc: Arc, bend: F64) -> Curve {
  (first, last) = (center(grid, arc.from), center(grid, arc.to))
  ahead = direction(first, last)
  aside = ahead.perpendicular()

  // A higher arc leaves at a steeper angle, so that two on one side of a square don't touch.
  angle = bend.to_radians()
  from = first + ahead.rotate(vec2(angle.cos(), angle.sin())).scale(clearance(grid, arc.from))
  to = last + ahead.rotate(vec2(-angle.cos(), angle.sin())).scale(clearance(grid, arc.to))
  top = first.mix(last, 0.5) + aside.scale(bend)
  Curve { from, control: top.scale(2.0) - from.mix(to, 0.5), to }
}

// Adds up how far each of these points is inside the circle around `point`.
fn crowding(point: Point, others: [Point], radius: F64) -> F64 {
  others.sum(other => max(radius - (other - point).length(), 0.0))
}

fn lay_out(grid: Grid, arcs: [Arc]) -> List<Curve> {
  var curves = arcs.map(arc => bent(grid, arc, bends[0]))

  // Later rounds let the first arcs make way for the last.
  for _ in 0..3 {
    for i, arc in arcs { curves[i] = clearest_curve(grid, arc, all_but(curves, i)) }
  }

  curves
}

// A curve that another arc has taken comes last, since one of them would be hidden. Of two bends
// that are about as clear, this takes the lower.
fn clearest_curve(grid: Grid, arc: Arc, others: [Curve]) -> Curve {
  lines = samples_of(others)
  choices = bends.filter(bend => bent(grid, arc, bend).fits_badge())
  best = choices.min_by(bend => {
    curve = bent(grid, arc, bend)
    (others.count(other => curve.lies_on(other)), bend.abs() + curve.clutter(lines))
  }) else panic("the highest bend always has room for a badge")

  bent(grid, arc, best)
}

// Each bend leaves a square at its own angle, so it is enough to compare the ends.
fn Curve.lies_on(self, other: Curve) -> Bool {
  [@from, @to].all(end => min((end - other.from).length(), (end - other.to).length()) < 1.0)
}

// The tip counts extra, since a hidden arrow is worse than a crossed line.
fn Curve.clutter(self, lines: [Point]) -> F64 {
  @samples().sum(point => crowding(point, lines, 14.0)) + 2.0 * crowding(@to, lines, 16.0)
}

fn all_but(curves: [Curve], index: Size) -> List<Curve> { curves[..index] + curves[index + 1..] }
fn samples_of(curves: [Curve]) -> List<Point> { curves.flat_map(curve => curve.samples()) }

fn place_badges(curves: [Curve]) -> List<Point> {
  tips = curves.map(curve => curve.to)
  var spots = List<Point>()
  for i, curve in curves {
    lines = samples_of(all_but(curves, i))
    best = badge_spots.map(t => curve.at(t)).min_by(spot => {
      crowding(spot, lines, badge_radius + 8.0)
        + 5.0 * crowding(spot, tips, badge_radius + arrow_length)
        + 20.0 * crowding(spot, spots, 2.0 * badge_radius + 4.0)
    }) else panic("there are spots to choose from")

    spots.push(best)
  }

  spots
}

fn pair(point: Point) -> Text { "{point.x.to_fixed(1)} {point.y.to_fixed(1)}" }

data Arrow { line: Html, head_outline: Html, head: Html }

fn arrow(curve: Curve, color: Str) -> Arrow {
  heading = direction(curve.control, curve.to)
  neck = curve.to - heading.scale(arrow_length)
  wing = heading.perpendicular().scale(6.0)
  (tip, left, right) = (pair(curve.to), pair(neck - wing), pair(neck + wing))
  path = "M{pair(curve.from)} Q{pair(curve.control)} {pair(neck)}"
  line: Html = """
    <path d="{path}" fill="none" stroke="white" stroke-width="6" stroke-linecap="round"/>
    <path class="arc" d="{path}" fill="none" stroke="{color}" stroke-width="3" stroke-linecap="round"/>

    """

  // It is open at the neck, so that it doesn't cut the head from its own line.
  head_outline: Html = """
    <path d="M{left} L{tip} L{right}" fill="none" stroke="white" stroke-width="3" stroke-linecap="round" stroke-linejoin="round"/>

    """
  head: Html = """
    <path class="head" d="M{tip} L{right} L{left} z" fill="{color}"/>

    """
  Arrow { line, head_outline, head }
}

fn badge(spot: Point, arc: Arc) -> Html {
  """
    <g class="badge" transform="translate({pair(spot)})"><circle r="{badge_radius.to_fixed(0)}" fill="{arc.color}" stroke="white" stroke-width="1.5"/><text y="4.5" font-size="13" font-weight="bold" text-anchor="middle" fill="white">{arc.number}</text></g>

    """
}
