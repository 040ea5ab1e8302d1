import ./board { Length }
import ./limits { JumpRange }
import ./model { Model }
import ./samples { model_of }

fn expect_good_maze(request: Request) {
  made = make_maze(request) else panic("no maze was found")
  model = model_of(made.board)
  route = made.route.map(square => Int(square))
  expect made.board.grid == request.grid
  expect model.shortest_routes() == [route]
  expect model.reached_from(0).size == request.grid.size()
  expect model.dead_ends().is_empty() == (request.level is :beginner)
  expect model.false_trails(route, is_backward: false).size > 0
  expect model.false_trails(route, is_backward: true).size > 0
  for square in 0..model.goal() { expect model.landings(square).size > 0 }
  if request.limits.jumps is some(range) { expect range.fewest <= route.size - 1 <= range.most }
  if request.limits.wander is some(most) { expect model.wanders_at_most(most) }
  if request.limits.longest is some(longest) {
    expect model.numbers.all(number => number <= longest)
  }
}

test "the model accepts the mazes, whatever their shape" {
  grid = each(
    Grid { rows: 3, columns: 4 },
    Grid { rows: 4, columns: 4 },
    Grid { rows: 10, columns: 3 },
    Grid { rows: 5, columns: 7 },
    Grid { rows: 8, columns: 8 },
  )
  expect_good_maze(Request { grid, level: each(Level.all), seed: each(1, 2), changes: 4000 })
}

test "the model accepts the mazes that are made within limits" {
  grid = each(Grid { rows: 5, columns: 5 }, Grid { rows: 8, columns: 4 })
  limits = each(
    Limits { longest: 2 },
    Limits { longest: 3 },
    Limits { longest: 9 },
    Limits { jumps: JumpRange { fewest: 4, most: 6 } },
    Limits { jumps: JumpRange { fewest: 13, most: 13 } },
    Limits { wander: 60 },
    Limits { jumps: JumpRange { fewest: 5, most: 7 }, longest: 3, wander: 200 },
  )
  expect_good_maze(Request { grid, level: each(Level.all), limits, seed: 1, changes: 4000 })
}

fn six_by_six(seed: u64, changes: Changes) -> Maze? {
  make_maze(Request { grid: Grid { rows: 6, columns: 6 }, level: :standard, seed, changes })
}

test "tuning makes a long route, with a deep trap in the first half from each end" {
  made = six_by_six(each(1, 2, 3), 20_000) else panic("no maze was found")
  expect 12 <= made.jump_count() <= 16  // About two jumps for every five squares.
  for is_backward in [false, true] {
    trails = model_of(made.board).false_trails(made.route.map(square => Int(square)), is_backward)
    expect trails.any(((fork, depth)) => fork < made.jump_count() / 2 and depth >= 4)
  }
}

test "within limits, tuning still makes a long route and deep traps" {
  limits = Limits { jumps: JumpRange { fewest: 3, most: 10 }, longest: 4, wander: 5000 }
  grid = Grid { rows: 6, columns: 6 }
  made = make_maze(Request { grid, level: :standard, limits, seed: each(1, 2, 3), changes: 20_000 })
    else panic("no maze was found")
  expect made.jump_count() >= 9
  for is_backward in [false, true] {
    trails = model_of(made.board).false_trails(made.route.map(square => Int(square)), is_backward)
    expect trails.any(((_, depth)) => depth >= 4)
  }
}

test "a seed repeats its maze, and another seed makes another" {
  expect six_by_six(1, 2000)?.board == six_by_six(1, 2000)?.board
  expect six_by_six(1, 2000)?.board != six_by_six(2, 2000)?.board
}

test "a search that is too short gives up" { expect six_by_six(1, 1) is none }

test "no 3 by 3 board suits a beginner" {
  grid = Grid { rows: 3, columns: 3 }
  for bits in 0..256 {
    numbers: List<Length> = List.filled_by(8, square => 1 + ((bits >> square) & 1))
    expect rate(Board { grid, numbers }, :beginner).faults > 0
  }
}

test "a large grid with short jumps still gets its dead ends" {
  (grid, limits) = (Grid { rows: 10, columns: 10 }, Limits { longest: 2 })
  expect_good_maze(Request { grid, level: :standard, limits, seed: each(3, 4, 5), changes: 10_000 })
}

test "the planted squares are dead ends with a jump, at every size" {
  seed: u64 = each(1, 2, 3)
  var rng = random.new(seed)
  for rows in 3..=10 {
    for columns in 3..=10 {
      for longest in 2..=9 {
        grid = Grid { rows, columns }
        request = Request { grid, level: :standard, limits: Limits { longest }, seed, changes: 1 }
        planted = planted_dead_ends(request, edit rng).map(square => Int(square))
        expect planted.is_empty() == (longest >= max(rows, columns) - 1)
        model = Model { columns, numbers: List.filled(grid.size(), longest) }
        for square in planted {
          expect square != 0 and model.landings(square).size > 0
          expect model.landings(square).all(landing => planted.has(landing))
        }
      }
    }
  }
}
