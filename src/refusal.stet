// Each way that a run can end without a maze, once its options have been read.
import io
import system
import ./limits { Limits, no_limits }
import ./maze { Flaw }
import ./recipe { Recipe }
import ./repaint { Misfit }
import ./search { Request }

pub type Refusal =
  | too_small_for_a_beginner
  | repaint_without_seed
  | misfit(Misfit)
  | too_few_jumps(needed: Size)
  | nothing_found(Limits)
  | spoiled(Flaw)
  | not_saved(io.Error)

// Fails for what no search could put right. If several refusals apply, the user sees the first.
pub fn check_before_search(recipe: Recipe, is_seed_given: Bool) {
  Request { grid, level, limits, .. } = recipe.request
  if level is :beginner and grid.rows == 3 and grid.columns == 3 {
    fail Refusal.too_small_for_a_beginner
  }

  if not recipe.repaints.is_empty() and not is_seed_given { fail Refusal.repaint_without_seed }
  repaint.check_fit(recipe.repaints, grid) catch misfit { fail Refusal.misfit(misfit) }

  needed = limits.jumps_needed(grid)
  if limits.jumps is some(range) and range.most < needed { fail Refusal.too_few_jumps(needed) }
}

pub table Exit | code: u8 {
  no_maze      | 1
  wrong_option | 2
  failed_save  | 3
}

pub fn Refusal.exit(self) -> Exit {
  match self {
    :too_small_for_a_beginner | :repaint_without_seed | :misfit(_) | :too_few_jumps(_) =>
      :wrong_option
    :nothing_found(_) | :spoiled(_) => :no_maze
    :not_saved(_) => :failed_save
  }
}

pub fn Refusal.message(self) -> LogLine {
  match self {
    :too_small_for_a_beginner => "--beginner needs a grid larger than 3 by 3"
    :repaint_without_seed => "--repaint needs the --seed of the maze that was painted"
    :misfit(misfit) =>
      "--repaint {system.unquoted_line("{misfit.repaint}")}: {misfit.mistake.message}"
    :too_few_jumps(needed) => "--jumps is too low: this grid needs at least {needed}"
    :nothing_found(limits) if limits == no_limits =>
      "no maze was found. Try more --changes, or a larger grid."
    :nothing_found(_) =>
      "no maze was found within these limits. Loosen them, or try more --changes."
    :spoiled(flaw) => "--repaint would spoil the maze: {harm_of(flaw)}"
    :not_saved(error) => "{error}"
  }
}

// The search follows the limits, so with another it needn't find the maze that was painted.
const keep_the_limit: LogLine =
  "Keep the limit as it is, since changing it can make another maze. Try another number or square."

table harm_of(flaw: Flaw) -> LogLine {
  :unreached_square    => "the carrot or another square couldn't be reached from the rabbit"
  :tied_routes         => "two routes would tie for the shortest"
  :traps_a_beginner    => "a beginner could get stuck"
  :no_dead_end         => "it would have no dead end"
  :square_with_no_jump => "a square would have no jump"
  :no_forward_trail    => "it would have no false trail for the rabbit"
  :no_backward_trail   => "it would have no false trail for someone who works backward"
  :wrong_jump_count    => "its route wouldn't be within --jumps. {keep_the_limit}"
  :number_too_large    => "a number would be above --longest. {keep_the_limit}"
  :wander_too_high     => "its wander would be above --wander. {keep_the_limit}"
}
