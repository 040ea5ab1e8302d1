// Says how good a puzzle a board is. All of the program's taste is here.
import graph { Graph }
import ./board { Board, Grid, Square }
import ./limits { Limits, no_limits }
import ./maze { Level }
import ./survey { Survey }
import ./traps { FalseTrail, Traps }
import ./wander

// A board with any faults is never handed out. Counting them lets the search mend one at a time.
pub data Rating { faults: Int, merit: Int }

const fault_cost = 120
const jump_points = 30
const spare_jump_points = 4
const dead_end_points = 25
const forced_move_cost = 10
const repeat_cost = 10
const shuttle_cost = 20
const faults_per_doubling = 4.0

pub fn Rating.score(self) -> Int { @merit - fault_cost * @faults }

pub fn rate(board: Board, level: Level, limits: Limits = no_limits) -> Rating {
  size = board.grid.size()
  survey = Survey.of(board)
  route = survey.route() else return Rating { faults: size + survey.unreached_count(), merit: 0 }
  traps = Traps.of(survey, route)
  dead_ends = survey.dead_end_count()

  var faults =
    survey.unreached_count() + survey.tied_count(route) + limits.jumps_off(route.size - 1)
  faults += wander_faults(survey, limits)
  if traps.forward.is_empty() { faults += 1 }
  if traps.backward.is_empty() { faults += 1 }
  match level {
    :standard => if dead_ends == 0 { faults += 1 }
    :beginner => faults += dead_ends
  }

  forced_moves = forced_count(survey.forward, route) + forced_count(survey.backward, route)
  merit = length_merit(route.size - 1, size)
    + trap_merit(traps, route.size - 1, board.grid)
    + dead_end_points * min(dead_ends, size / 5)
    - forced_move_cost * forced_moves
    - repeat_cost * repeat_count(board, route)
    - shuttle_cost * shuttle_count(board.grid, route)

  Rating { faults, merit }
}

// The further the wander is above its limit, the more faults it counts as.
fn wander_faults(survey: Survey, limits: Limits) -> Int {
  most = limits.wander else return 0
  average = wander.average(survey)
  if limits.allows_wander(wander.rounded(average)) { return 0 }
  (faults_per_doubling * (average / F64(most)).log2()).ceil().to_int()
    else panic("a wander is finite")
}

// A route that takes up most of the grid leaves no room for traps, so its last jumps earn less.
fn length_merit(jumps: Int, size: Int) -> Int {
  wanted = min(jumps, size * 2 / 5)
  jump_points * wanted + spare_jump_points * (jumps - wanted)
}

// People solve a maze from its easier end, so that end counts most.
fn trap_merit(traps: Traps, jumps: Int, grid: Grid) -> Int {
  forward = trail_merit(traps.forward, jumps, grid)
  backward = trail_merit(traps.backward, jumps, grid)
  forward + backward + 2 * min(forward, backward)
}

// How misleading a trail is. An early one is worth up to three times a late one, which a solver who
// works from both ends would never meet. Depth counts only so far, so that no trail takes over.
pub fn lure(trail: FalseTrail, jumps: Int, grid: Grid) -> Int {
  depth = trail.depth - shuttle_count(grid, trail.squares[..=trail.depth])
  min(depth, 2 + grid.size() / 7) * (12 - 8 * trail.fork / jumps)
}

// Each further trail earns less, so a few good ones beat many poor ones.
fn trail_merit(trails: [FalseTrail], jumps: Int, grid: Grid) -> Int {
  var merit = 0
  for rank, points in trails.map(trail => lure(trail, jumps, grid)).sorted_by(points => -points) {
    merit += points / (2 + rank * rank)
  }

  merit
}

// Counts the squares of the route where a solver has no choice to make.
fn forced_count(jumps: Graph, route: [Square]) -> Int {
  route.count(square => jumps.successors(square).size == 1)
}

// Counts the jumps that are as long as the one before. Those are dull, and their choices include
// going straight back, which fools nobody.
fn repeat_count(board: Board, route: [Square]) -> Int {
  var count = 0
  for i in 1..route.size {
    if board.number(route[i]) == board.number(route[i - 1]) { count += 1 }
  }

  count
}

// Counts the times that three jumps in a row stay on one line. Shuttling up and down is a cheap way
// to make a walk long, and it crowds the pictures.
fn shuttle_count(grid: Grid, walk: [Square]) -> Int {
  var count = 0
  for i in 3..walk.size {
    before = walk[i - 3..i]
    keeps_row = before.all(square => grid.row(square) == grid.row(walk[i]))
    keeps_column = before.all(square => grid.column(square) == grid.column(walk[i]))
    if keeps_row or keeps_column { count += 1 }
  }

  count
}

expect shuttle_count(Grid { rows: 4, columns: 4 }, [0, 2, 1, 3, 11, 7, 15]) == 2
expect shuttle_count(Grid { rows: 4, columns: 4 }, [0, 2, 3, 11, 15]) == 0
