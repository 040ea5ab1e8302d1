// A maze in words, for the terminal and for the captions of the pictures.
import ./board { Board, Grid, Side, Square, column_letters }
import ./limits { JumpRange, Limits, Longest, MostWander, no_limits }
import ./maze { Maze }
import ./repaint { Repaint }
import ./search { Changes, Recipe }
import ./wander

pub fn column_name(column: Size) -> Str { column_letters[column..=column] }

// Squares are named as in a spreadsheet, so the start is A1.
pub fn square_name(grid: Grid, square: Square) -> Text {
  "{column_name(grid.column(square))}{grid.row(square) + 1}"
}

// The command line that makes this maze again.
pub fn command(recipe: Recipe) -> Text {
  level = if recipe.level is :beginner { " --beginner" } else { "" }
  size = "--rows {recipe.grid.rows} --columns {recipe.grid.columns}"
  limits = limit_options(recipe.limits)
  repaints = recipe.repaints.map(repaint => " --repaint {repaint}").join("")
  "rabbit-jumps {size}{level}{limits} --seed {recipe.seed} --changes {recipe.changes}{repaints}"
}

fn limit_options(limits: Limits) -> Text {
  var text = ""
  if limits.jumps is some(range) { text += " --jumps {range}" }
  if limits.longest is some(longest) { text += " --longest {longest}" }
  if limits.wander is some(most) { text += " --wander {most}" }
  text
}

// Whether `command` writes just this for some recipe. If so, it's safe to show and to run.
pub fn is_command(text: Str) -> Bool { recipe_in(text) is some(recipe) and command(recipe) == text }

// Passes over any word that it doesn't know.
fn recipe_in(text: Str) -> Recipe? {
  words = text.words().list()
  Recipe {
    grid: Grid {
      rows: try Side.of(try value_of("--rows", words).to_int()),
      columns: try Side.of(try value_of("--columns", words).to_int()),
    },
    level: if words.has("--beginner") { :beginner } else { :standard },
    limits: Limits {
      jumps: JumpRange.read(value_of("--jumps", words)),
      longest: if value_of("--longest", words).to_int() is some(n) { Longest.of(n) } else { none },
      wander: if value_of("--wander", words).to_int() is some(n) { MostWander.of(n) } else { none },
    },
    seed: try value_of("--seed", words).to_u64(),
    changes: try Changes.of(try value_of("--changes", words).to_int()),
    repaints: words.filter_map(word => Repaint.read(word)).sorted_by(one => (one.row, one.column)),
  }
}

// This is empty if the option isn't there, or has no value.
fn value_of(option: Str, words: [Str]) -> Str {
  at = words.find(option) else return ""
  words.get(at + 1) else ""
}

pub fn difficulty(board: Board) -> Text {
  amount = match wander.of(board) {
    :about(jumps) => "about {jumps}"
    :over_most_shown => "over {wander.most_shown}"
  }

  largest = board.numbers.max() else panic("a board has numbers")
  "Difficulty: numbers up to {largest}, {amount} jumps at random"
}

pub fn summary(made: Maze, recipe: Recipe) -> Text {
  grid = made.board.grid
  route = made.route.map(square => square_name(grid, square))
  var dead_ends = List<Text>()
  for square, is_dead_end in made.is_dead_end {
    if is_dead_end { dead_ends.push(square_name(grid, square)) }
  }

  difficulty_line = if made.limits == no_limits { "" } else { "{difficulty(made.board)}\n" }
  """
    {number_table(made)}

    Route ({made.jump_count()} jumps): {route.join(" ")}
    Dead ends: {if dead_ends.is_empty() { "none" } else { dead_ends.join(" ") }}
    {difficulty_line}Made by: {command(recipe)}
    """
}

fn number_table(made: Maze) -> Text {
  grid = made.board.grid
  var text = "  "
  for column in 0..grid.columns { text += "  {column_name(column)}" }
  for square in 0..grid.size() {
    if grid.column(square) == 0 { text += "\n" + "{grid.row(square) + 1}".pad_start(2) }
    text += if made.board.number(square) is some(number) { "  {number}" } else { "  *" }
  }

  text
}
