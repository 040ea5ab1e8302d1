import ./model { Model }

expect Repaint.read("B4=3") == Repaint { row: 3, column: 1, number: 3 }
expect Repaint.read("A1=1") == Repaint { row: 0, column: 0, number: 1 }
expect Repaint.read("J10=9") == Repaint { row: 9, column: 9, number: 9 }
expect Repaint.read(each("", "=", "B4", "B4=", "=3", "B=3", "4=3", "4B=3", "B4=3=3")) is none
expect Repaint.read(each("b4=3", "É4=3", "BB4=3", "B4 =3", "B4=3 ", "B4=3,C3=2")) is none
expect Repaint.read(each("B04=3", "B+4=3", "B4=03", "B4=+3", "B4=3.0")) is none
expect Repaint.read(each("K1=1", "A0=1", "A11=1", "B4=0", "B4=10", "B4=-3")) is none
expect Repaint.read(each("A-9223372036854775808=1", "A99999999999999999999=1")) is none

test "a repaint is read back from its text" (repaint: Repaint) {
  expect Repaint.read("{repaint}") == repaint
}

test "a stray character anywhere spoils it" (stray: Char) {
  (text, at) = ("B4=3", each(0..=4))
  expect Repaint.read("{text[..at]}{stray}{text[at..]}") is none
}

fn repaints_of(text: Str) -> List<Repaint> {
  text.words().map(word => Repaint.read(word) else panic("a repaint can't be read"))
}

fn found_mistake(repaints: [Repaint], grid: Grid) -> Mistake? {
  check_fit(repaints, grid) catch misfit { return misfit.mistake }
  none
}

fn model_mistake(repaint: Repaint, grid: Grid) -> Mistake? {
  if repaint.row >= grid.rows or repaint.column >= grid.columns { return :off_the_grid }
  if (repaint.row + 1, repaint.column + 1) == (grid.rows, grid.columns) { return :on_the_goal }
  model = Model { columns: grid.columns, numbers: List.filled(grid.size(), Int(repaint.number)) }
  landings = model.landings(repaint.row * grid.columns + repaint.column)
  if landings.is_empty() { :allows_no_jump } else { none }
}

test "one repaint fits just when it leaves a numbered square with a jump" {
  grid = Grid { rows: each(3..=10), columns: each(3..=10) }
  for place in 0..100 {
    for number in 1..=9 {
      repaint = Repaint { row: place / 10, column: place % 10, number }
      expect found_mistake([repaint], grid) == model_mistake(repaint, grid)
    }
  }
}

test "a square can't be given twice, even with the same number" {
  grid = Grid { rows: 6, columns: 6 }
  twice = each("B4=3 B4=3", "B4=3 B4=2", "B4=3 A1=1 B4=2")
  expect found_mistake(repaints_of(twice), grid) == :given_twice
  expect found_mistake(repaints_of("B4=3 B5=3 C4=3 D2=3"), grid) is none
}
