import cli
import io
import system
import ./board { Grid, Side }
import ./key
import ./limits { JumpRange, Limits, Longest, MostWander, no_limits }
import ./maze { Flaw, Maze }
import ./plan
import ./recipe { Recipe }
import ./repaint { Repaint }
import ./saving
import ./search { Changes, Request }
import ./trap_map
import ./wording

// No file is touched until a maze has been found.
claim before save_pictures(_, _, _) { search.make_maze returned some(_) }
claim never uses files except [save_pictures]

// Only the maze that was found is repainted, and only with repaints that were checked.
claim before repaint.apply(found, repaints) {
  search.make_maze returned some(found) and repaint.check_fit(repaints, _) returned _
}

// What is drawn and printed is the repainted maze.
claim before save_pictures(_, made, recipe) { repaint.apply(_, recipe.repaints) returned made }
claim before wording.summary(made, recipe) { repaint.apply(_, recipe.repaints) returned made }

// Makes a maze where each square's number says how many squares to hop in a straight line.
// --jumps, --longest and --wander limit how hard it is, alone or together. A maze's wander is the
// average number of jumps for a child who hops at random, and starts again from any dead end.
// For small children, try: rabbit-jumps --beginner --jumps 5-7 --longest 3 --wander 100
// A large beginner's maze with short jumps can get a short route. To cure that, ask for a long one:
// rabbit-jumps --rows 10 --columns 10 --beginner --longest 3 --jumps 35-99
// To give a painted maze a new answer, add --repaint to the command on its sheet, once for each
// square. It makes the same maze and then changes those squares, as in --seed 1 --repaint B4=3.
// That's refused if the maze would break a rule or a limit, such as by having two shortest routes.
// Keep the limits as they are, since changing one can make another maze. Try another number or
// square.
data Options {
  out: cli.File?,               // also save plan.svg, key.svg and map.svg in this folder
  rows: Side = 6,               // how many squares down
  columns: Side = 6,            // how many squares across
  beginner: Bool,               // keep the goal reachable from every square
  jumps: JumpRange?,            // how many jumps the shortest route has, such as 6 or 5-7 (1 to 99)
  longest: Longest?,            // put no number above this on any square
  wander: MostWander?,          // keep the maze's wander at or below this
  seed: u64?,                   // make the same maze again; without it, each run picks a seed
  changes: Changes = 200_000,   // how many changes of a number to try on each board
  repaint: List<Repaint> = [],  // then put this number on this square, as in B4=3; needs --seed
}

Options is cli.Cli {
  out as "-o --out FOLDER", jumps as "--jumps N[-M]", repaint as "--repaint SQUARE=N"
}

// A seed that is picked for the user is short enough to copy from a printed sheet.
const picked_seed_count = 1_000_000

fn Options.recipe(self) -> Recipe {
  request = Request {
    grid: Grid { rows: @rows, columns: @columns },
    level: if @beginner { :beginner } else { :standard },
    limits: Limits { jumps: @jumps, longest: @longest, wander: @wander },
    seed: @seed else u64(Random.below(picked_seed_count)),
    changes: @changes,
  }

  Recipe(request, @repaint)
}

fn save_pictures(path: Path, made: Maze, recipe: Recipe) {
  saving.save_set(
    path,
    command: recipe.command(),
    plan_svg: plan.draw(made.board, made.level).svg(recipe),
    key_svg: key.draw(made).svg(recipe),
    map_svg: trap_map.draw(made).svg(recipe),
  )
}

fn nothing_found(limits: Limits) -> LogLine {
  if limits == no_limits {
    "rabbit-jumps: no maze was found. Try more --changes, or a larger grid."
  } else {
    "rabbit-jumps: no maze was found within these limits. Loosen them, or try more --changes."
  }
}

// The search follows the limits, so with another it needn't find the maze that was painted.
const keep_the_limit: LogLine =
  "Keep the limit as it is, since changing it can make another maze. Try another number or square."

table harm_of(flaw: Flaw) -> LogLine {
  :unreached_square    => "the carrot or another square couldn't be reached from the rabbit"
  :tied_routes         => "two routes would tie for the shortest"
  :traps_a_beginner    => "a beginner could get stuck"
  :no_dead_end         => "it would have no dead end"
  :square_with_no_jump => "a square would have no jump"
  :no_forward_trail    => "it would have no false trail for the rabbit"
  :no_backward_trail   => "it would have no false trail for someone who works backward"
  :wrong_jump_count    => "its route wouldn't be within --jumps. {keep_the_limit}"
  :number_too_large    => "a number would be above --longest. {keep_the_limit}"
  :wander_too_high     => "its wander would be above --wander. {keep_the_limit}"
}

fn main() -> u8 {
  options = cli.read<Options>("rabbit-jumps") catch e { return cli.report(e) }

  // No such maze exists, so no search could find one.
  if options.beginner and options.rows == 3 and options.columns == 3 {
    return io.report(2, "rabbit-jumps: --beginner needs a grid larger than 3 by 3")
  }

  recipe = options.recipe()
  if not recipe.repaints.is_empty() and options.seed is none {
    return io.report(2, "rabbit-jumps: --repaint needs the --seed of the maze that was painted")
  }

  repaint.check_fit(recipe.repaints, recipe.request.grid) catch misfit {
    return io.report(
      2,
      "rabbit-jumps: --repaint {system.unquoted_line("{misfit.repaint}")}: {misfit.mistake.message}",
    )
  }

  needed = recipe.request.limits.jumps_needed(recipe.request.grid)
  if options.jumps is some(range) and range.most < needed {
    return io.report(2, "rabbit-jumps: --jumps is too low: this grid needs at least {needed}")
  }

  found =
    search.make_maze(recipe.request) else return io.report(1, nothing_found(recipe.request.limits))
  made = repaint.apply(found, recipe.repaints) catch flaw {
    return io.report(1, "rabbit-jumps: --repaint would spoil the maze: {harm_of(flaw)}")
  }

  if options.out is some(folder) {
    save_pictures(folder.path(), made, recipe) catch e { return io.report(3, "rabbit-jumps: {e}") }
  }

  Console.print(wording.summary(made, recipe))
  0
}
