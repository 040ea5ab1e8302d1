import ./marks { covered_labels, hidden_arcs }
import ./maze { Level }
import ./reading {
  drawn_arcs, drawn_model, drawn_name, expect_clear_lines, note_places, notes, tiles,
}
import ./samples { board_of, deep_trap_rows, quick_maze, random_board, seed_1_rows, shapes, svg_of }
import ./search { Request }

test "the dark squares are just those that lead nowhere" {
  (made, recipe) = quick_maze(each(shapes), each(Level.all))
  svg = draw(made).svg(recipe)
  dead_ends = drawn_model(svg).dead_ends()
  for square, tile in tiles(svg) { expect (tile.fill == dead_end.fill) == dead_ends.has(square) }
  expect svg.contains(match recipe.request.level {
    :standard => "from {dead_ends.size} of the {recipe.request.grid.size()} squares"
    :beginner => "No square leads nowhere"
  })
}

test "each drawn trail is made of real jumps, leaves the route, and loops back" {
  (made, recipe) = quick_maze(each(shapes), each(Level.all))
  svg = draw(made).svg(recipe)
  model = drawn_model(svg)
  route = model.only_shortest_route()
  for arc in drawn_arcs(svg) { expect model.landings(arc.from).has(arc.to) }

  forward = drawn_arcs(svg).filter(arc => arc.color == forward_color)
  expect_loop(route, forward.map(arc => (arc.from, arc.to)))
  backward = drawn_arcs(svg).filter(arc => arc.color == backward_color)
  expect_loop(route.reversed(), backward.map(arc => (arc.to, arc.from)))
  for trail in [forward, backward] {
    for i, arc in trail { expect arc.number == i + 1 }
  }
}

test "the notes explain the colors, and name the square where each drawn trail begins" {
  (made, recipe) = quick_maze(each(shapes), each(Level.all))
  svg = draw(made).svg(recipe)
  route = drawn_model(svg).only_shortest_route()
  for square, tile in tiles(svg) { expect (tile.fill == on_route.fill) == route.has(square) }

  [forward, backward] =
    drawn_arcs(svg).filter(arc => arc.number == 1) else panic("there should be two trails")
  expect (forward.color, backward.color) == (forward_color, backward_color)
  (turn, origin) = (drawn_name(svg, forward.from), drawn_name(svg, backward.to))
  wanted: List<(Text?, Text)> = [
    (dead_end.fill, "Leads nowhere: from here you can only go round in circles"),
    (on_route.fill, "On the shortest route"),
    (forward.color, "A false trail for the rabbit, after a wrong turn at {turn}"),
    (backward.color, "A false trail for someone who works backward, traced back from {origin}"),
  ]
  expect notes(svg).filter(note => note.color is not none).map(note => (note.color, note.words))
    == if recipe.request.level is :beginner { wanted[1..] } else { wanted }
}

fn expect_loop(way: [Int], steps: [(Int, Int)]) {
  expect steps.size >= 3
  for i in 1..steps.size {
    expect steps[i].0 == steps[i - 1].1 and not way.has(steps[i].0)
  }

  fork = way.find(steps[0].0) else panic("the trail should begin on the route")
  end = steps[steps.size - 1].1
  expect way[..=fork].has(end) or steps.any(step => step.0 == end)
}

// The squares of the forward and of the backward trail, each in the order that its solver sees
// them.
fn drawn_trails(made: Maze) -> (List<Int>, List<Int>) {
  drawn = drawn_arcs(svg_of(draw(made), made.board.grid)).sorted_by(arc => arc.number)
  forward = drawn.filter(arc => arc.color == forward_color)
  backward = drawn.filter(arc => arc.color == backward_color)
  ([forward[0].from] + forward.map(arc => arc.to), [backward[0].to] + backward.map(arc => arc.from))
}

// The lines that come directly under the note of this color on the page, joined together.
fn listed_under(svg: Str, color: Str) -> Text {
  expect note_places(svg).map(place => place.1).is_sorted()
  all = notes(svg)
  heading = all.find_where(note => note.color == color) else panic("a trail has no note")
  below = all[heading + 1..]
  count = below.find_where(note => note.color is not none) else below.size
  below[..count].map(note => note.words).join(" ")
}

test "the words and the arcs give the same two trails" (grid: Grid, level: Level, seed: u64) {
  made = search.make_maze(Request { grid, level, seed, changes: 300 }) else return
  expect_listed_trails(made)
}

test "the words and the arcs agree where a list wraps" {
  made = Maze.of(board_of(deep_trap_rows), :standard)
  (forward, backward) = drawn_trails(made)
  expect min(forward.size, backward.size) > names_per_line
  expect_listed_trails(made)
}

fn expect_listed_trails(made: Maze) {
  svg = svg_of(draw(made), made.board.grid)
  (forward, backward) = drawn_trails(made)
  expect listed_under(svg, forward_color) == drawn_names(svg, forward)
  expect listed_under(svg, backward_color) == drawn_names(svg, backward)
  expect_clear_lines(svg)
}

fn drawn_names(svg: Str, squares: [Int]) -> Text {
  squares.map(square => drawn_name(svg, square)).join(" ")
}

test "the map of seed 1 lists its two trails" {
  made = Maze.of(board_of(seed_1_rows), :standard)
  svg = svg_of(draw(made), made.board.grid)
  expect listed_under(svg, forward_color) == "F1 F2 A2 E2 E6 C6 C2 C5 F5 F2"
  expect listed_under(svg, backward_color) == "B2 B1 D1 D2 D4 C4 C3 C1 B1"
}

test "even a list of every square wraps between squares, and stays on the page" {
  grid = Grid { rows: each(3, 10), columns: each(3, 6, 10) }
  trail: List<Square> = List.filled_by(grid.size(), square => square)
  drawing = sheet.squares(random_board(grid, 1), sheet.small_number_size, _ => off_route)
  svg = svg_of(Sheet { title: "", subtitle: "", drawing, notes: listing(grid, trail) }, grid)
  expect notes(svg).map(note => note.words).join(" ")
    == drawn_names(svg, trail.map(square => Int(square)))
  expect_clear_lines(svg)
}

test "of several trails, the map draws one that is both early and deep" {
  // 2 3 3 3      0  1  2  3
  // 1 2 1 1      4  5  6  7
  // 1 2 1 3      8  9 10 11
  // 2 3 3 *     12 13 14 15
  made = Maze.of(board_of("2333 1211 1213 233*"), :standard)
  expect made.route == [0, 8, 4, 5, 7, 3, 15]

  // The rabbit's first trail is shallow and its deepest is late. Working backward, the first is
  // best.
  expect made.traps.forward.map(trail => (trail.fork, trail.depth))
    == [(0, 2), (1, 3), (3, 2), (4, 5)]
  expect made.traps.backward.map(trail => (trail.fork, trail.depth)) == [(2, 2), (3, 2), (5, 3)]
  expect drawn_trails(made) == ([8, 9, 1, 13, 1], [7, 6, 10, 6])
}

test "no trail is more misleading than the one that is drawn" {
  (made, _) = quick_maze(each(shapes), each(Level.all))
  (forward, backward) = drawn_trails(made)
  for (squares, trails) in [(forward, made.traps.forward), (backward, made.traps.backward)] {
    lures = trails.map(trail => rating.lure(trail, made.jump_count(), made.board.grid))
    drawn = trails.find_where(trail => trail.squares.map(square => Int(square)) == squares)
      else panic("the drawn trail isn't one of the maze's")
    expect lures[drawn] == lures.max()
  }
}

test "a row keeps its label where the trails crowd the left edge" {
  made = Maze.of(board_of("176 651 131 112 214 414 362 267 172 12*"), :standard)
  expect covered_labels(svg_of(draw(made), made.board.grid)) == []
}

test "a jump that is on both trails shows in both colors" {
  // Both go from A4 to A3.
  made = Maze.of(board_of("498 454 612 112 311 521 311 236 181 48*"), :beginner)
  expect hidden_arcs(svg_of(draw(made), made.board.grid)) == []
}
