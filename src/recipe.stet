// All that it takes to make a maze again, and how that is written and read as a command.
import ./board { Grid, Side }
import ./limits { JumpRange, Limits, Longest, MostWander }
import ./repaint { Repaint }
import ./search { Changes, Request }

// The search sees only the request, so it finds the maze that was painted, whatever the repaints.
pub type Recipe { pub readonly request: Request, pub readonly repaints: List<Repaint> }

// This is the only way to make a recipe, so its repaints are always in reading order.
pub fn Recipe.new(request: Request, repaints: [Repaint] = []) -> Recipe {
  Recipe { request, repaints: repaints.sorted_by(one => (one.row, one.column)) }
}

// The command line that makes this maze again.
pub fn Recipe.command(self) -> Text {
  Request { grid, level, limits, seed, changes } = @request
  size = "--rows {grid.rows} --columns {grid.columns}"
  beginner = if level is :beginner { " --beginner" } else { "" }
  repaints = @repaints.map(repaint => " --repaint {repaint}").join("")
  "rabbit-jumps {size}{beginner}{limit_options(limits)} --seed {seed} --changes {changes}{repaints}"
}

fn limit_options(limits: Limits) -> Text {
  var text = ""
  if limits.jumps is some(range) { text += " --jumps {range}" }
  if limits.longest is some(longest) { text += " --longest {longest}" }
  if limits.wander is some(most) { text += " --wander {most}" }
  text
}

// Whether `command` writes just this for some recipe. If so, it's safe to show and to run.
pub fn is_command(text: Str) -> Bool {
  recipe_in(text) is some(recipe) and recipe.command() == text
}

// Passes over any word that it doesn't know.
fn recipe_in(text: Str) -> Recipe? {
  words = text.words().list()
  request = Request {
    grid: Grid {
      rows: try Side.of(try value_of("--rows", words).to_int()),
      columns: try Side.of(try value_of("--columns", words).to_int()),
    },
    level: if words.has("--beginner") { :beginner } else { :standard },
    limits: Limits {
      jumps: JumpRange.read(value_of("--jumps", words)),
      longest: if value_of("--longest", words).to_int() is some(n) { Longest.of(n) } else { none },
      wander: if value_of("--wander", words).to_int() is some(n) { MostWander.of(n) } else { none },
    },
    seed: try value_of("--seed", words).to_u64(),
    changes: try Changes.of(try value_of("--changes", words).to_int()),
  }

  Recipe(request, words.filter_map(word => Repaint.read(word)))
}

// This is empty if the option isn't there, or has no value.
fn value_of(option: Str, words: [Str]) -> Str {
  at = words.find(option) else return ""
  words.get(at + 1) else ""
}
