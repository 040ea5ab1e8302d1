// A slow and obvious version of the game, written from the spec. It calls none of the program.
import big { Integer }

// The numbers as they are painted, row by row, with 0 for the goal.
pub data Model { columns: Int, numbers: List<Int> }

pub fn Model.goal(self) -> Int { @numbers.size - 1 }

pub fn Model.landings(self, square: Int) -> List<Int> {
  var found = List<Int>()
  if square == @goal() { return found }
  for (down, across) in [(-1, 0), (0, -1), (0, 1), (1, 0)] {
    row = square / @columns + down * @numbers[square]
    column = square % @columns + across * @numbers[square]
    if 0 <= row < @numbers.size / @columns and 0 <= column < @columns {
      found.push(row * @columns + column)
    }
  }

  found
}

pub fn Model.reached_from(self, square: Int) -> List<Int> {
  var reached: List<Int> = [square], done = 0
  while done < reached.size {
    for landing in @landings(reached[done]) { _ = reached.push_unique(landing) }
    done += 1
  }

  reached
}

pub fn Model.dead_ends(self) -> List<Int> {
  List
    .filled_by(@numbers.size, square => square)
    .filter(square => not @reached_from(square).has(@goal()))
}

// Lengthens every walk a jump at a time, and drops those that a shorter walk has beaten.
pub fn Model.shortest_routes(self) -> List<List<Int>> {
  var walks: List<List<Int>> = [[0]], seen = Set<Int>()
  while walks.size > 0 and not walks.any(walk => walk.last() == @goal()) {
    for walk in walks { seen.add(walk[walk.size - 1]) }
    walks = walks.flat_map(walk => {
      @landings(walk[walk.size - 1]).filter(next => not seen.has(next)).map(next => walk + [next])
    })
  }

  walks.filter(walk => walk.last() == @goal())
}

pub fn Model.only_shortest_route(self) -> List<Int> {
  [route] = @shortest_routes() else panic("there should be one shortest route")
  route
}

// The squares that a solver can go on to, who may be working backward from the goal.
pub fn Model.choices(self, square: Int, is_backward: Bool) -> List<Int> {
  if not is_backward { return @landings(square) }
  List.filled_by(@numbers.size, other => other).filter(other => @landings(other).has(square))
}

// The fork and the depth of each wrong turn that goes on for two jumps or more, and gains nothing.
pub fn Model.false_trails(self, route: [Int], is_backward: Bool) -> List<(Int, Int)> {
  way = if is_backward { route.reversed() } else { copy route }
  var trails = List<(Int, Int)>()
  for fork in 0..way.size - 1 {
    for turn in @choices(way[fork], is_backward) {
      var wave: List<Int> = [turn], seen = Set<Int>(), depth = 0
      loop {
        fresh = Set.of(wave).keys().filter(square => not seen.has(square) and not way.has(square))
        seen.extend(wave)
        if fresh.is_empty() { break }
        wave = fresh.flat_map(square => @choices(square, is_backward))
        depth += 1
      }

      gains = way[fork + 1..].any(square => seen.has(square))
      if depth >= 2 and not gains { trails.push((fork, depth)) }
    }
  }

  trails
}

// The wander as an exact fraction. From each square it is one jump more than the mean of the
// wanders from its landings, where a dead end stands for the start. Bareiss's method solves that.
pub fn Model.exact_wander(self) -> (Integer, Integer) {
  dead_ends = @dead_ends()
  var equations = List.filled_by(@goal(), square => {
    // The constant, and then a factor for each square.
    var terms = List.filled(@goal() + 1, 0)
    for landing in @landings(square) {
      terms[0] += 1
      terms[1 + square] += 1
      if landing != @goal() {
        terms[if dead_ends.has(landing) { 1 } else { 1 + landing }] -= 1
      }
    }

    terms.map(term => Integer.from_int(term))
  })

  var divisor = Integer.from_int(1)
  for last in reverse 1..@goal() {
    pivot = equations.remove(last)
    for edit terms in equations {
      for i in 0..=last {
        crossed = terms[i].mul(pivot[1 + last]).sub(pivot[i].mul(terms[1 + last]))
        terms[i] = crossed.div_rem_floor(divisor)?.quotient else panic("a pivot is 0")
      }
    }

    divisor = pivot[1 + last]
  }

  (equations[0][0], equations[0][1])
}

// The whole numbers that are nearest to the wander: one, or two for an exact half.
pub fn Model.rounded_wanders(self) -> List<Integer> {
  (top, bottom) = @exact_wander()
  division = top.div_rem_floor(bottom) else panic("the goal can't be reached")
  (below, above) = (division.quotient, division.quotient.add_int(1))
  match division.remainder.mul_int(2).compare(bottom) {
    0 => [below, above]
    1 => [above]
    else => [below]
  }
}

pub fn Model.wanders_at_most(self, most: Int) -> Bool {
  @rounded_wanders().any(wander => wander.compare(Integer.from_int(most)) <= 0)
}

// Each Difficulty line that would be true.
pub fn Model.difficulty_lines(self) -> List<Text> {
  largest = @numbers.max() else panic("a board has numbers")
  @rounded_wanders().map(wander => {
    is_over = wander.compare(Integer.from_int(1000000)) > 0
    amount = if is_over { "over 1000000" } else { "about {wander}" }
    "Difficulty: numbers up to {largest}, {amount} jumps at random"
  })
}
