// A board that keeps the spec's promises, with its answers.
import ./board { Board, Square, start }
import ./limits { Limits, no_limits }
import ./survey { Survey }
import ./traps { Traps }
import ./walks { always_has_a_jump, beats_all_others, can_reach, is_walk }
import ./wander
import ./wrong_turns { are_false_trails }

pub type Level = standard | beginner

pub type Maze {
  pub readonly board: Board,
  pub readonly level: Level,
  pub readonly limits: Limits,
  pub readonly route: List<Square>,
  pub readonly is_dead_end: List<Bool>,
  pub readonly traps: Traps,
}
  // The route goes from the start to the goal, and each jump is as long as its square says.
  claim is_walk(@board, @route, start, @board.grid.goal())
  // Every other way there takes more jumps.
  claim beats_all_others(@board, @route)
  // Every square can be reached from the start.
  claim every square in 0..@board.grid.size() { can_reach(@board, start, square) }
  // The dead ends are just the squares that lead nowhere.
  claim @is_dead_end.size == @board.grid.size()
  claim every square in 0..@is_dead_end.size {
    @is_dead_end[square] == not can_reach(@board, square, @board.grid.goal())
  }
  // A beginner is never stuck.
  claim if @level is :beginner {
    every square in 0..@board.grid.size() { can_reach(@board, square, @board.grid.goal()) }
  }
  // Anyone else can be.
  claim if @level is :standard {
    any square in 0..@board.grid.size() { not can_reach(@board, square, @board.grid.goal()) }
  }
  // Every numbered square has a jump, so a dead end is always a loop.
  claim always_has_a_jump(@board)
  // There is a false trail from each end.
  claim @traps.forward.size > 0 and @traps.backward.size > 0
  claim are_false_trails(@board, :forward, @route, @traps.forward)
  claim are_false_trails(@board, :backward, @route.reversed(), @traps.backward)
  // It keeps each limit that was given.
  claim if @limits.jumps is some(range) { range.fewest <= @route.size - 1 <= range.most }
  claim if @limits.longest is some(longest) {
    every number in @board.numbers { number <= longest }
  }
  claim if @limits.wander is some(most) { wander.of(@board) is :about(jumps) and jumps <= most }

pub type Flaw =
  | unreached_square
  | tied_routes
  | traps_a_beginner
  | no_dead_end
  | square_with_no_jump
  | no_forward_trail
  | no_backward_trail
  | wrong_jump_count
  | number_too_large
  | wander_too_high

pub fn Maze.of(board: Board, level: Level, limits: Limits = no_limits) -> Maze {
  claim if succeeds {
    result.board == board and result.level == level and result.limits == limits
  }

  survey = Survey.of(board)
  from_start = survey.from_start.filter_map(distance => distance)
  if from_start.size != board.grid.size() { fail Flaw.unreached_square }
  route = survey.route() else panic("the goal was reached, so there is a route")
  if survey.tied_count(route) > 0 { fail Flaw.tied_routes }
  is_dead_end = survey.to_goal.map(distance => distance is none)
  if level is :beginner and is_dead_end.has(true) { fail Flaw.traps_a_beginner }
  if level is :standard and not is_dead_end.has(true) { fail Flaw.no_dead_end }
  if not walks.shows_a_jump_from_each(board) { fail Flaw.square_with_no_jump }
  found = Traps.of(survey, route)
  if found.forward.is_empty() { fail Flaw.no_forward_trail }
  if found.backward.is_empty() { fail Flaw.no_backward_trail }
  if limits.jumps_off(route.size - 1) > 0 { fail Flaw.wrong_jump_count }
  if board.numbers.any(number => number > limits.largest_number()) { fail Flaw.number_too_large }
  if not limits.allows_wander(wander.of(board)) { fail Flaw.wander_too_high }

  is_confirmed = walks.shows_all_reached(board, from_start)
    and walks.shows_only_shortest(board, from_start, route)
    and walks.shows_dead_ends(board, survey.to_goal)
    and wrong_turns.shows_false_trails(board, :forward, route, found.forward, survey.forward)
    and wrong_turns.shows_false_trails(
      board,
      :backward,
      route.reversed(),
      found.backward,
      survey.backward,
    )
  if not is_confirmed { panic("the survey of a board was wrong") }

  Maze { board, level, limits, route, is_dead_end, traps: found }
}

pub fn Maze.jump_count(self) -> Int { @route.size - 1 }
pub fn Maze.dead_end_count(self) -> Size { @is_dead_end.count(is_dead => is_dead) }
