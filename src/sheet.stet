// What the pictures have in common: the page, the squares, the rabbit and the carrot. A square is
// 100 units wide, and the grid's top left corner is at the origin.
import markup
import ./board { Board, Grid, Square, column_name, start }
import ./recipe { Recipe }

const square_width = 100
const line_height = 28
const ink = "#2b2a33"

// Where the middles of the row and column labels are: beyond the highest arc and its badge.
const label_line = -44

const margin = 72
const heading_height = 154
const min_text_width = 600

// In pixels, this fits on upright Letter and A4, inside a browser's margins of up to half an inch.
const max_shown_width = 690
const max_shown_height = 950

// The command's lines are this far apart, and each of its letters is allowed this much room.
const command_line_height = 18
const command_letter_width = 6.5

const rabbit: Html = embed "art/rabbit.html"
const carrot: Html = embed "art/carrot.html"

pub data Sheet {
  title: Text,
  subtitle: Text,
  drawing: Html,
  // These go below the grid, in as many columns of this width as fit. Each is drawn to the right
  // of its own origin.
  notes: List<Html>,
  note_width: Int = min_text_width,
  // This has a line to itself, below the notes.
  advice: Text? = none,
}

pub fn Sheet.svg(self, recipe: Recipe) -> Text {
  grid = recipe.request.grid
  text_width = max(grid.columns * square_width, min_text_width)
  left = (grid.columns * square_width - text_width) / 2
  notes_top = grid.rows * square_width + 40
  note_rows = @notes.size.ceil_div(text_width / @note_width)

  var notes = List<Html>()
  for i, note in @notes {
    notes.push(
      placed(left + i / note_rows * @note_width, notes_top + i % note_rows * line_height, note)
    )
  }

  var next_line = notes_top + note_rows * line_height
  if @advice is some(advice) {
    notes.push(
      "<text class=\"advice\" x=\"{left}\" y=\"{next_line + note_baseline}\">{advice}</text>\n"
    )
    next_line += line_height
  }

  footer = next_line + 16
  command = wrapped(recipe.command(), text_width)
  bottom = footer + (command.size - 1) * command_line_height
  (width, height) = (text_width + 2 * margin, heading_height + bottom + 30)
  (shown_width, shown_height) = shrunk_to_fit(width, height)
  page: Html = """
    <svg xmlns="http://www.w3.org/2000/svg" viewBox="0 0 {width} {height}" width="{shown_width}" height="{shown_height}" font-family="Helvetica, Arial, sans-serif" fill="{ink}">
    <title>{@title}</title>
    <rect width="{width}" height="{height}" fill="white"/>
    <g transform="translate({margin - left} {heading_height})">
    <text x="{left}" y="{label_line - 60}" font-size="30" font-weight="bold">{@title}</text>
    <text x="{left}" y="{label_line - 32}" font-size="16">{@subtitle}</text>
    <g font-size="16" text-anchor="middle" fill="#6f6c78">{edge_labels(grid)}</g>
    {@drawing}
    <g font-size="15">{notes}</g>
    <text x="{left}" y="{footer}" font-size="12" fill="#6f6c78">{command[0]}{further_lines(command[1..], left)}</text>
    </g>
    </svg>
    """
  page.xml() + "\n"
}

// Every sheet is wider than the paper, so none is enlarged.
fn shrunk_to_fit(width: Int, height: Int) -> (Int, Int) {
  if height * max_shown_width <= max_shown_height * width {
    (max_shown_width, (height * max_shown_width).ceil_div(width))
  } else {
    ((width * max_shown_height).ceil_div(height), max_shown_height)
  }
}

// Breaks a command only before an option. A line keeps the space at its end, so that the lines
// still make one command when they're copied from the picture.
fn wrapped(command: Str, width: Int) -> List<Text> {
  var lines = List<Text>(), line = ""
  for i, part in command.split_text("--").list() {
    option = if i == 0 { "{part}" } else { "--{part}" }
    if F64(line.size + option.size) * command_letter_width > F64(width) {
      lines.push(replace(edit line, ""))
    }

    line += option
  }

  lines + [line]
}

fn further_lines(lines: [Text], left: Int) -> List<Html> {
  lines.map(line => "<tspan x=\"{left}\" dy=\"{command_line_height}\">{line}</tspan>")
}

fn placed(x: Int, y: Int, content: Html) -> Html {
  "<g transform=\"translate({x} {y})\">{content}</g>\n"
}

fn edge_labels(grid: Grid) -> List<Html> {
  var labels = List<Html>()
  for column in 0..grid.columns {
    labels.push(placed(middle(column), label_line + 6, "<text>{column_name(column)}</text>"))
  }

  for row in 0..grid.rows {
    labels.push(placed(label_line, middle(row) + 6, "<text>{row + 1}</text>"))
  }

  labels
}

// Where the middle of this row or column is.
pub fn middle(index: Size) -> Int { index * square_width + square_width / 2 }

pub data Paint { fill: Str, number: Str = ink }

pub const on_route = Paint { fill: "#fdeeba" }
pub const off_route = Paint { fill: "#f1f0f3", number: "#98959f" }

// Font sizes for a square's number. A small one leaves room for the arcs around it, or the rabbit.
pub const large_number_size = 60
pub const small_number_size = 36

// Draws every square with its number.
pub fn squares(board: Board, font_size: Int, paint_of: fn(Square) -> Paint) -> Html {
  grid = board.grid
  var drawn = List<Html>()
  for square in 0..grid.size() {
    paint = paint_of(square)
    face = match board.number(square) {
      none => carrot
      some(number) if square == start =>
        Html.join([rabbit, digit(number, small_number_size, ink, y: 22)])
      some(number) => digit(number, font_size, paint.number)
    }

    tile: Html = """
      <rect class="square" x="-48" y="-48" width="96" height="96" rx="10" fill="{paint.fill}"/>{face}
      """
    drawn.push(placed(middle(grid.column(square)), middle(grid.row(square)), tile))
  }

  Html.join(drawn)
}

fn digit(number: Int, font_size: Int, color: Str, y: Int = 0) -> Html {
  """
    <text y="{y + font_size * 35 / 100}" font-size="{font_size}" font-weight="bold" text-anchor="middle" fill="{color}" class="number">{number}</text>
    """
}

// A note's words begin this far from its origin, which leaves room for a mark before them. Their
// baseline is this far below the mark's middle.
const note_indent = 32
const note_baseline = 5

pub fn marked_note(mark: Html, words: Str) -> Html {
  "{mark}<text x=\"{note_indent}\" y=\"{note_baseline}\">{words}</text>"
}

// A note with no mark before it, which lines up with the words of the others.
pub fn plain_note(words: Str) -> Html { marked_note("", words) }

// A note that says what a square of this color is.
pub fn swatch_note(fill: Str, meaning: Str) -> Html {
  marked_note("<rect y=\"-11\" width=\"22\" height=\"22\" rx=\"4\" fill=\"{fill}\"/>", meaning)
}

pub fn numbered_note(number: Int, color: Str, words: Str) -> Html {
  numeral: Html = """
    <text x="20" y="{note_baseline}" text-anchor="end" font-weight="bold" fill="{color}">{number}</text>
    """
  marked_note(numeral, words)
}
