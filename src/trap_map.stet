// The map of the squares that lead nowhere, with the most misleading trail in each direction.
import markup
import ./arcs { Arc }
import ./board { Square }
import ./maze { Maze }
import ./rating
import ./sheet { Paint, Sheet, off_route, on_route }
import ./survey { Survey }
import ./traps { FalseTrail, Traps }
import ./wording { square_name }

const dead_end = Paint { fill: "#5d596b", number: "white" }
const forward_color = "#d9480f"
const backward_color = "#1c7ed6"

pub fn draw(made: Maze) -> Sheet {
  grid = made.board.grid
  traps = Traps.of(Survey.of(made.board), made.route)
  var jumps = List<Arc>(), notes = List<Html>()
  if made.dead_end_count() > 0 {
    notes.push(
      sheet.swatch_note(dead_end.fill, "Leads nowhere: from here you can only go round in circles")
    )
  }

  notes.push(sheet.swatch_note(on_route.fill, "On the shortest route"))

  if best_trail(made, traps.forward) is some(trail) {
    jumps.append(arcs.along(trail, _ => forward_color))
    fork = square_name(grid, trail[0])
    notes.push(
      arcs.note(forward_color, "A false trail for the rabbit, after a wrong turn at {fork}")
    )
  }

  if best_trail(made, traps.backward) is some(trail) {
    // These are numbered as the solver finds them, but they point the way that the rabbit jumps.
    traced = arcs.along(trail, _ => backward_color)
    jumps.append(traced.map(arc => Arc { ..arc, from: arc.to, to: arc.from }))
    fork = square_name(grid, trail[0])
    notes.push(
      arcs.note(
        backward_color,
        "A false trail for someone who works backward, traced back from {fork}",
      )
    )
  }

  squares = sheet.squares(made.board, 36, square => paint(made, square))
  Sheet {
    title: "Dead ends and false trails",
    subtitle: subtitle(made),
    drawing: "{squares}{arcs.draw(grid, jumps)}",
    notes,
  }
}

fn best_trail(made: Maze, trails: [FalseTrail]) -> List<Square>? {
  trails.max_by(trail => rating.lure(trail, made.jump_count(), made.board.grid))?.squares
}

fn paint(made: Maze, square: Square) -> Paint {
  if made.is_dead_end[square] {
    dead_end
  } else if made.route.has(square) {
    on_route
  } else {
    off_route
  }
}

fn subtitle(made: Maze) -> Text {
  match made.dead_end_count() {
    0 => "No square leads nowhere. The carrot can be reached from every one."
    count => "The carrot can't be reached from {count} of the {made.board.grid.size()} squares."
  }
}
