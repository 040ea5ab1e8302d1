// Finds the wrong turns that gain a solver nothing.
import graph { Graph }
import ./board { Square }
import ./survey { Survey }

// A wrong turn after which every way leads nowhere, or back to a square of the route that the
// solver has already passed. For someone who works backward, all of it is in the order they see it.
pub data FalseTrail {
  // How many jumps along the route the wrong turn is.
  fork: Size,
  // How many jumps it takes to get from the fork to the farthest square behind the wrong turn.
  depth: Size,
  // A walk from the fork to that square, and on until it comes to one that the solver has seen.
  squares: List<Square>,
}

pub data Traps { forward: List<FalseTrail>, backward: List<FalseTrail> }

// Anyone sees through a trail that ends on its first square.
const min_depth = 2

pub fn Traps.of(survey: Survey, route: [Square]) -> Traps {
  Traps {
    forward: false_trails(survey.forward, route),
    backward: false_trails(survey.backward, route.reversed()),
  }
}

fn false_trails(jumps: Graph, route: [Square]) -> List<FalseTrail> {
  var positions: List<Size?> = List.filled(jumps.node_count, none), trails = List<FalseTrail>()
  for position, square in route { positions[square] = position }
  for fork in 0..route.size - 1 {
    for turn in jumps.successors(route[fork]) {
      if positions[turn] is not none { continue }
      walk = deepest_walk(jumps, positions, fork, turn) else continue
      if walk.size < min_depth { continue }
      squares = close_loop(jumps, positions, [route[fork]] + walk)
      trails.push(FalseTrail { fork, depth: walk.size, squares })
    }
  }

  trails
}

// A square in a breadth-first search, and the index of the visit that led to it.
data Visit { square: Square, parent: Size? }

// The quickest walk off the route from `turn` to the farthest square that it leads to. Returns none
// if the turn is only a long way round, which rejoins the route beyond the fork.
fn deepest_walk(jumps: Graph, positions: [Size?], fork: Size, turn: Square) -> List<Square>? {
  var visits: List<Visit> = [Visit { square: turn, parent: none }], done: Size = 0
  var is_seen = List.filled(jumps.node_count, false)
  is_seen[turn] = true
  while done < visits.size {
    for next in jumps.successors(visits[done].square) {
      if positions[next] is some(position) {
        if position > fork { return none }
      } else if not is_seen[next] {
        is_seen[next] = true
        visits.push(Visit { square: next, parent: done })
      }
    }

    done += 1
  }

  var walk = List<Square>(), at: Size? = visits.size - 1
  while at is some(index) {
    walk.push(visits[index].square)
    at = visits[index].parent
  }

  walk.reverse()
  walk
}

// Carries a walk on until it meets itself or the route.
fn close_loop(jumps: Graph, positions: [Size?], take walk: List<Square>) -> List<Square> {
  loop {
    choices = jumps.successors(walk[walk.size - 1])
    if choices.first_where(next => positions[next] is not none or walk.has(next)) is some(seen) {
      walk.push(seen)
      return walk
    }

    walk.push(choices.first() else return walk)
  }
}
