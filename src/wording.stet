// A maze in words, for the terminal and for the captions of the pictures.
import ./board { Board, column_name }
import ./limits { no_limits }
import ./maze { Maze }
import ./recipe { Recipe }
import ./wander

pub fn difficulty(board: Board) -> Text {
  amount = match wander.of(board) {
    :about(jumps) => "about {jumps}"
    :over_most_shown => "over {wander.most_shown}"
  }

  largest = board.numbers.max() else panic("a board has numbers")
  "Difficulty: numbers up to {largest}, {amount} jumps at random"
}

pub fn summary(made: Maze, recipe: Recipe) -> Text {
  grid = made.board.grid
  route = made.route.map(square => grid.square_name(square))
  var dead_ends = List<Text>()
  for square, is_dead_end in made.is_dead_end {
    if is_dead_end { dead_ends.push(grid.square_name(square)) }
  }

  difficulty_line = if made.limits == no_limits { "" } else { "{difficulty(made.board)}\n" }
  """
    {number_table(made)}

    Route ({made.jump_count()} jumps): {route.join(" ")}
    Dead ends: {if dead_ends.is_empty() { "none" } else { dead_ends.join(" ") }}
    {difficulty_line}Made by: {recipe.command()}
    """
}

fn number_table(made: Maze) -> Text {
  grid = made.board.grid
  var text = "  "
  for column in 0..grid.columns { text += "  {column_name(column)}" }
  for square in 0..grid.size() {
    if grid.column(square) == 0 { text += "\n" + "{grid.row(square) + 1}".pad_start(2) }
    text += if made.board.number(square) is some(number) { "  {number}" } else { "  *" }
  }

  text
}
