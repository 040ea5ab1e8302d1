// Makes a maze by simulated annealing: it keeps changing one number, and undoes most of the changes
// that make the puzzle worse.
import parallel
import random
import ./board { Board, Grid, Square, start }
import ./limits { Limits, no_limits }
import ./maze { Level, Maze }
import ./rating { rate }

pub type Changes = Int where it >= 1, "has to be at least 1"

// The same request always finds the same maze.
pub data Request {
  grid: Grid,
  level: Level,
  limits: Limits = no_limits,
  seed: u64,
  changes: Changes,
}

// This many boards are tuned side by side, however many cores there are, and the best one is kept.
const board_count = 4

// A change that loses this many points is kept about one time in three.
const first_temperature = 50.0
const last_temperature = 8.0

data Candidate { board: Board, merit: Int }

// Returns none if every board that it tried had a fault.
pub fn make_maze(request: Request) -> Maze? {
  claim if result is some(made) {
    made.level == request.level and made.limits == request.limits
  }

  candidates = parallel.filled_by(board_count, index => tune(request, index))
  best = try candidates.filter_map(found => found).max_by(found => found.merit)
  Maze.of(best.board, request.level, request.limits) catch _ {
    panic("a board with no faults broke a rule")
  }
}

// Returns the best faultless board that it passed through.
fn tune(request: Request, index: Int) -> Candidate? {
  largest = request.limits.largest_number()
  var rng = random.stream(request.seed, index)
  var board = Board.random(request.grid, largest, edit rng)
  planted = if index % 2 == 1 { planted_dead_ends(request, edit rng) } else { [] }
  for square in planted { board.numbers[square] = largest }

  var score = rate(board, request.level, request.limits).score(), best: Candidate? = none
  for change in 0..request.changes {
    square = rng.below(board.numbers.size)
    if planted.has(square) { continue }
    number = request.grid.random_length(square, largest, edit rng)
    previous = replace(edit board.numbers[square], number)
    if board.numbers[square] == previous { continue }

    rated = rate(board, request.level, request.limits)
    is_beaten = best is some(leader) and leader.merit >= rated.merit
    if rated.faults == 0 and not is_beaten { best = Candidate { board, merit: rated.merit } }

    gain = F64(rated.score() - score)
    if rng.float() < (gain / temperature(F64(change) / F64(request.changes))).exp() {
      score = rated.score()
    } else {
      board.numbers[square] = previous
    }
  }

  best
}

// Where --longest keeps the jumps short, a loop of dead ends has to span the grid, and changing one
// number at a time seldom hits on one. So half of the boards are built around a lattice of squares
// that all have the largest number, and so jump only to each other.
fn planted_dead_ends(request: Request, edit rng: random.Rng) -> List<Square> {
  (grid, step) = (request.grid, request.limits.largest_number())
  if request.level is :beginner or step >= grid.longest_jump(start) { return [] }

  squares: List<Square> = List.filled_by(grid.size(), square => square)
  lattices = squares
    .group_by(square => (grid.row(square) % step, grid.column(square) % step))
    .values()
    .filter(lattice => lattice.size > 1 and not lattice.has(start) and not lattice.has(grid.goal()))
  rng.choice(lattices) else panic("there are four lattices or more along the longer side")
}

fn temperature(progress: F64) -> F64 {
  first_temperature + (last_temperature - first_temperature) * progress
}
