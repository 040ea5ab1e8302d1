// A slow and obvious version of the game, written from the spec. It calls none of the program.

// The numbers as they are painted, row by row, with 0 for the goal.
pub data Model { columns: Int, numbers: List<Int> }

pub fn Model.goal(self) -> Int { @numbers.size - 1 }

pub fn Model.landings(self, square: Int) -> List<Int> {
  var found = List<Int>()
  if square == @goal() { return found }
  for (down, across) in [(-1, 0), (0, -1), (0, 1), (1, 0)] {
    row = square / @columns + down * @numbers[square]
    column = square % @columns + across * @numbers[square]
    if 0 <= row < @numbers.size / @columns and 0 <= column < @columns {
      found.push(row * @columns + column)
    }
  }

  found
}

pub fn Model.reached_from(self, square: Int) -> List<Int> {
  var reached: List<Int> = [square], done = 0
  while done < reached.size {
    for landing in @landings(reached[done]) { _ = reached.push_unique(landing) }
    done += 1
  }

  reached
}

pub fn Model.dead_ends(self) -> List<Int> {
  List
    .filled_by(@numbers.size, square => square)
    .filter(square => not @reached_from(square).has(@goal()))
}

// Lengthens every walk a jump at a time, and drops those that a shorter walk has beaten.
pub fn Model.shortest_routes(self) -> List<List<Int>> {
  var walks: List<List<Int>> = [[0]], seen = Set<Int>()
  while walks.size > 0 and not walks.any(walk => walk.last() == @goal()) {
    for walk in walks { seen.add(walk[walk.size - 1]) }
    walks = walks.flat_map(walk => {
      @landings(walk[walk.size - 1]).filter(next => not seen.has(next)).map(next => walk + [next])
    })
  }

  walks.filter(walk => walk.last() == @goal())
}

// The squares that a solver can go on to, who may be working backward from the goal.
pub fn Model.choices(self, square: Int, is_backward: Bool) -> List<Int> {
  if not is_backward { return @landings(square) }
  List.filled_by(@numbers.size, other => other).filter(other => @landings(other).has(square))
}

// The fork and the depth of each wrong turn that goes on for two jumps or more, and gains nothing.
pub fn Model.false_trails(self, route: [Int], is_backward: Bool) -> List<(Int, Int)> {
  way = if is_backward { route.reversed() } else { copy route }
  var trails = List<(Int, Int)>()
  for fork in 0..way.size - 1 {
    for turn in @choices(way[fork], is_backward) {
      var wave: List<Int> = [turn], seen = Set<Int>(), depth = 0
      loop {
        fresh = Set.of(wave).keys().filter(square => not seen.has(square) and not way.has(square))
        seen.extend(wave)
        if fresh.is_empty() { break }
        wave = fresh.flat_map(square => @choices(square, is_backward))
        depth += 1
      }

      gains = way[fork + 1..].any(square => seen.has(square))
      if depth >= 2 and not gains { trails.push((fork, depth)) }
    }
  }

  trails
}
