import cli
import io
import ./board { Grid, Side }
import ./key
import ./limits { JumpRange, Limits, Longest, MostWander }
import ./maze { Maze }
import ./plan
import ./recipe { Recipe }
import ./refusal { Refusal, check_before_search }
import ./repaint { Repaint }
import ./saving
import ./search { Changes, Request }
import ./trap_map
import ./wording

// No file is touched until a maze has been found.
claim before save_pictures(_, _, _) { search.make_maze returned some(_) }
claim never uses files except [save_pictures]

// Only the maze that was found is repainted, and only with repaints that were checked.
claim before repaint.apply(found, repaints) {
  search.make_maze returned some(found) and repaint.check_fit(repaints, _) returned _
}

// What is drawn and printed is the repainted maze.
claim before save_pictures(_, made, recipe) { repaint.apply(_, recipe.repaints) returned made }
claim before wording.summary(made, recipe) { repaint.apply(_, recipe.repaints) returned made }

// Makes a maze where each square's number says how many squares to hop in a straight line.
// --jumps, --longest and --wander limit how hard it is, alone or together. A maze's wander is the
// average number of jumps for a child who hops at random, and starts again from any dead end.
// For small children, try: rabbit-jumps --beginner --jumps 5-7 --longest 3 --wander 100
// A large beginner's maze with short jumps can get a short route. To cure that, ask for a long one:
// rabbit-jumps --rows 10 --columns 10 --beginner --longest 3 --jumps 35-99
// To give a painted maze a new answer, add --repaint to the command on its sheet, once for each
// square. It makes the same maze and then changes those squares, as in --seed 1 --repaint B4=3.
// That's refused if the maze would break a rule or a limit, such as by having two shortest routes.
// Keep the limits as they are, since changing one can make another maze. Try another number or
// square.
data Options {
  out: cli.File?,               // also save plan.svg, key.svg and map.svg in this folder
  rows: Side = 6,               // how many squares down
  columns: Side = 6,            // how many squares across
  beginner: Bool,               // keep the goal reachable from every square
  jumps: JumpRange?,            // how many jumps the shortest route has, such as 6 or 5-7 (1 to 99)
  longest: Longest?,            // put no number above this on any square
  wander: MostWander?,          // keep the maze's wander at or below this
  seed: u64?,                   // make the same maze again; without it, each run picks a seed
  changes: Changes = 200_000,   // how many changes of a number to try on each board
  repaint: List<Repaint> = [],  // then put this number on this square, as in B4=3; needs --seed
}

Options is cli.Cli {
  out as "-o --out FOLDER", jumps as "--jumps N[-M]", repaint as "--repaint SQUARE=N"
}

// A seed that is picked for the user is short enough to copy from a printed sheet.
const picked_seed_count = 1_000_000

fn Options.recipe(self) -> Recipe {
  request = Request {
    grid: Grid { rows: @rows, columns: @columns },
    level: if @beginner { :beginner } else { :standard },
    limits: Limits { jumps: @jumps, longest: @longest, wander: @wander },
    seed: @seed else u64(Random.below(picked_seed_count)),
    changes: @changes,
  }

  Recipe(request, @repaint)
}

fn save_pictures(path: Path, made: Maze, recipe: Recipe) {
  saving.save_set(
    path,
    command: recipe.command(),
    plan_svg: plan.draw(made.board, made.level).svg(recipe),
    key_svg: key.draw(made).svg(recipe),
    map_svg: trap_map.draw(made).svg(recipe),
  )
}

fn make_and_show(options: Options) {
  recipe = options.recipe()
  check_before_search(recipe, is_seed_given: options.seed is not none)

  found = search.make_maze(recipe.request) else fail Refusal.nothing_found(recipe.request.limits)
  made = repaint.apply(found, recipe.repaints) catch flaw { fail Refusal.spoiled(flaw) }
  if options.out is some(folder) {
    save_pictures(folder.path(), made, recipe) catch e { fail Refusal.not_saved(e) }
  }

  Console.print(wording.summary(made, recipe))
}

fn main() -> u8 {
  options = cli.read<Options>("rabbit-jumps") catch e { return cli.report(e) }
  make_and_show(options) catch refusal {
    return io.report(refusal.exit().code, "rabbit-jumps: {refusal.message()}")
  }

  0
}
