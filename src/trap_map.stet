// The map of the squares that lead nowhere, with the most misleading trail in each direction.
import markup
import ./arcs { Arc }
import ./board { Grid, Square }
import ./maze { Maze }
import ./rating
import ./sheet { Paint, Sheet, off_route, on_route }
import ./traps { FalseTrail }

const dead_end = Paint { fill: "#5d596b", number: "white" }
const forward_color = "#d9480f"
const backward_color = "#1c7ed6"

// This many of the widest names, such as G10, fit across the narrowest page.
const names_per_line = 15

pub fn draw(made: Maze) -> Sheet {
  grid = made.board.grid
  var notes = List<Html>()
  if made.dead_end_count() > 0 {
    notes.push(
      sheet.swatch_note(dead_end.fill, "Leads nowhere: from here you can only go round in circles")
    )
  }

  notes.push(sheet.swatch_note(on_route.fill, "On the shortest route"))

  forward = best_trail(made, made.traps.forward).squares
  backward = best_trail(made, made.traps.backward).squares
  (turn, origin) = (grid.square_name(forward[0]), grid.square_name(backward[0]))
  notes.push(arcs.note(forward_color, "A false trail for the rabbit, after a wrong turn at {turn}"))
  notes.append(listing(grid, forward))
  notes.push(
    arcs.note(
      backward_color,
      "A false trail for someone who works backward, traced back from {origin}",
    )
  )
  notes.append(listing(grid, backward))

  // These are numbered as the solver finds them, but they point the way that the rabbit jumps.
  traced =
    arcs.along(backward, _ => backward_color).map(arc => Arc { ..arc, from: arc.to, to: arc.from })
  jumps = arcs.along(forward, _ => forward_color) + traced

  squares = sheet.squares(made.board, sheet.small_number_size, square => paint(made, square))
  Sheet {
    title: "Dead ends and false trails",
    subtitle: subtitle(made),
    drawing: "{squares}{arcs.draw(grid, jumps)}",
    notes,
  }
}

// A trail in words, as a note for each line.
fn listing(grid: Grid, trail: [Square]) -> List<Html> {
  trail.chunks(names_per_line).map(line => {
    sheet.plain_note(line.map(square => grid.square_name(square)).join(" "))
  })
}

fn best_trail(made: Maze, trails: [FalseTrail]) -> FalseTrail {
  // No other trail is more misleading.
  claim trails.has(result)
  claim every other in trails {
    rating.lure(other, made.jump_count(), made.board.grid)
      <= rating.lure(result, made.jump_count(), made.board.grid)
  }

  trails.max_by(trail => rating.lure(trail, made.jump_count(), made.board.grid))
    else panic("a maze has a false trail from each end")
}

fn paint(made: Maze, square: Square) -> Paint {
  if made.is_dead_end[square] {
    dead_end
  } else if made.route.has(square) {
    on_route
  } else {
    off_route
  }
}

fn subtitle(made: Maze) -> Text {
  match made.dead_end_count() {
    0 => "No square leads nowhere. The carrot can be reached from every one."
    count => "The carrot can't be reached from {count} of the {made.board.grid.size()} squares."
  }
}
