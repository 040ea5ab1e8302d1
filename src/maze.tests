import ./board { Grid }
import ./limits { JumpRange }
import ./model { Model }
import ./rating { rate }
import ./samples { board_of, deep_trap_rows, model_of, random_board }

// Random boards are seldom mazes, so these add every board that is one number away from a maze.
// Some of those numbers allow no jump.
fn sample_boards() -> List<Board> {
  var boards = List.filled_by(3000, seed => random_board(Grid { rows: 3, columns: 4 }, u64(seed)))
  for picture in ["31333 32231 32122 1222*", "12231 32122 12221 3113*"] {
    tuned = board_of(picture)
    for square in 0..tuned.numbers.size {
      for number in 1..=4 {
        var changed = tuned
        changed.numbers[square] = number
        boards.push(changed)
      }
    }
  }

  boards
}

const sample_limits = [
  no_limits,
  Limits { longest: 2 },
  Limits { longest: 3 },
  Limits { jumps: JumpRange { fewest: 4, most: 5 } },
  Limits { wander: 40 },
]

fn has_square_with_no_jump(model: Model) -> Bool {
  List.filled_by(model.goal(), square => model.landings(square)).any(found => found.is_empty())
}

fn model_flaw(model: Model, level: Level, limits: Limits) -> Flaw? {
  if model.reached_from(0).size < model.numbers.size { return :unreached_square }
  [route] = model.shortest_routes() else return :tied_routes
  if level is :beginner and model.dead_ends().size > 0 { return :traps_a_beginner }
  if level is :standard and model.dead_ends().is_empty() { return :no_dead_end }
  if has_square_with_no_jump(model) { return :square_with_no_jump }
  if model.false_trails(route, is_backward: false).is_empty() { return :no_forward_trail }
  if model.false_trails(route, is_backward: true).is_empty() { return :no_backward_trail }
  if limits.jumps is some(range) and not (range.fewest <= route.size - 1 <= range.most) {
    return :wrong_jump_count
  }

  if limits.longest is some(longest) and model.numbers.any(number => number > longest) {
    return :number_too_large
  }

  if limits.wander is some(most) and not model.wanders_at_most(most) { return :wander_too_high }

  none
}

test "a board is a maze just when the model says so" {
  var flaws = Set<Flaw>(), accepted = Set<Level>()
  for board in sample_boards() {
    for level in Level.all {
      for limits in sample_limits {
        expected = model_flaw(model_of(board), level, limits)
        expect flaw_of(board, level, limits) == expected
        if expected is some(flaw) { _ = flaws.add(flaw) } else { _ = accepted.add(level) }
      }
    }
  }

  expect flaws == Set.of(Flaw.all) and accepted == Set.of(Level.all)
}

// If they disagreed, the search would either hand over a board that stops the program, or pass over
// good ones. It never writes a number that allows no jump or is above --longest, so its rating
// doesn't look for one.
test "the search's rating finds a fault just when the check does" {
  for board in sample_boards().filter(one => not has_square_with_no_jump(model_of(one))) {
    for level in Level.all {
      for limits in sample_limits.filter(one => one.longest is none) {
        expect (rate(board, level, limits).faults == 0) == (flaw_of(board, level, limits) is none)
      }
    }
  }
}

fn flaw_of(board: Board, level: Level, limits: Limits) -> Flaw? {
  _ = Maze.of(board, level, limits) catch flaw { return flaw }
  none
}

expect Maze.of(board_of("111 111 11*"), :standard) fails :tied_routes
expect Maze.of(board_of("111 112 12*"), :standard) fails :unreached_square

test "the limit applies to the rounded wander" {
  // Its average is 391.3.
  board = board_of("11111 22212 2122*")
  expect flaw_of(board, :standard, Limits { wander: 391 }) is none
  expect flaw_of(board, :standard, Limits { wander: 390 }) == :wander_too_high
}

test "a wander of over a million is above every limit" {
  board = board_of(deep_trap_rows)
  expect flaw_of(board, :standard, Limits { wander: 1_000_000 }) == :wander_too_high
}
