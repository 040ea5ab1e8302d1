import ./maze { Level }
import ./reading { drawn_arcs, drawn_model, drawn_name, notes, tiles }
import ./samples { quick_maze, shapes }

test "the dark squares are just those that lead nowhere" {
  (made, recipe) = quick_maze(each(shapes), each(Level.all))
  svg = draw(made).svg(recipe)
  dead_ends = drawn_model(svg).dead_ends()
  for square, tile in tiles(svg) { expect (tile.fill == dead_end.fill) == dead_ends.has(square) }
  expect svg.contains(match recipe.level {
    :standard => "from {dead_ends.size} of the {recipe.grid.size()} squares"
    :beginner => "No square leads nowhere"
  })
}

test "each drawn trail is made of real jumps, leaves the route, and loops back" {
  (made, recipe) = quick_maze(each(shapes), each(Level.all))
  svg = draw(made).svg(recipe)
  model = drawn_model(svg)
  [route] = model.shortest_routes() else panic("there should be one shortest route")
  for arc in drawn_arcs(svg) { expect model.landings(arc.from).has(arc.to) }

  forward = drawn_arcs(svg).filter(arc => arc.color == forward_color)
  expect_loop(route, forward.map(arc => (arc.from, arc.to)))
  backward = drawn_arcs(svg).filter(arc => arc.color == backward_color)
  expect_loop(route.reversed(), backward.map(arc => (arc.to, arc.from)))
  for trail in [forward, backward] {
    for i, arc in trail { expect arc.number == i + 1 }
  }
}

test "the notes explain the colors, and name the square where each drawn trail begins" {
  (made, recipe) = quick_maze(each(shapes), each(Level.all))
  svg = draw(made).svg(recipe)
  [route] = drawn_model(svg).shortest_routes() else panic("there should be one shortest route")
  for square, tile in tiles(svg) { expect (tile.fill == on_route.fill) == route.has(square) }

  [forward, backward] =
    drawn_arcs(svg).filter(arc => arc.number == 1) else panic("there should be two trails")
  expect (forward.color, backward.color) == (forward_color, backward_color)
  (turn, origin) = (drawn_name(svg, forward.from), drawn_name(svg, backward.to))
  wanted: List<(Text, Text)> = [
    (dead_end.fill, "Leads nowhere: from here you can only go round in circles"),
    (on_route.fill, "On the shortest route"),
    (forward.color, "A false trail for the rabbit, after a wrong turn at {turn}"),
    (backward.color, "A false trail for someone who works backward, traced back from {origin}"),
  ]
  expect notes(svg).map(note => (note.color, note.words))
    == if recipe.level is :beginner { wanted[1..] } else { wanted }
}

fn expect_loop(way: [Int], steps: [(Int, Int)]) {
  expect steps.size >= 3
  for i in 1..steps.size {
    expect steps[i].0 == steps[i - 1].1 and not way.has(steps[i].0)
  }

  fork = way.find(steps[0].0) else panic("the trail should begin on the route")
  end = steps[steps.size - 1].1
  expect way[..=fork].has(end) or steps.any(step => step.0 == end)
}
