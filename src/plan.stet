// The plan that the painter works from. It gives nothing away.
import ./board { Board, Length }
import ./maze { Level }
import ./sheet { Paint, Sheet }

const goal_color = "#e4f1d9"

table color_of(number: Length) -> Str {
  1 => "#ffd95a"
  2 => "#7fcdf0"
  3 => "#ff9e8f"
  4 => "#9bd67f"
  5 => "#c7abf0"
  6 => "#ffb65e"
  7 => "#6dd6c3"
  8 => "#f9b4dc"
  9 => "#b9c2cf"
}

// A beginner is never stuck, so has no need to start again.
table advice_for(level: Level) -> Str? {
  :standard => "Going round in circles? Go back to the rabbit and start again."
  :beginner => none
}

pub fn draw(board: Board, level: Level) -> Sheet {
  drawing = sheet.squares(board, sheet.large_number_size, square => {
    Paint { fill: if board.number(square) is some(number) { color_of(number) } else { goal_color } }
  })

  notes = Set.of(board.numbers).keys().sorted().map(number => {
    count = board.numbers.count(other => other == number)
    sheet.swatch_note(color_of(number), "Number {number}: {count.with_noun("square", "squares")}")
  })

  Sheet {
    title: "Rabbit Jumps by Number",
    subtitle: "Get to the carrot! Hop along a row or column, exactly as far as your square says.",
    drawing,
    notes,
    note_width: 200,
    advice: advice_for(level),
  }
}
