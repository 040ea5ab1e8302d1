import ./key
import ./limits { JumpRange, Limits }
import ./marks { expect_clear_sheet }
import ./maze { Level }
import ./model { Model }
import ./reading { drawn_model }
import ./samples { board_of, model_of, quick_maze, seed_1_rows, shapes }
import ./trap_map

expect Repaint.read("B4=3") == Repaint { row: 3, column: 1, number: 3 }
expect Repaint.read("A1=1") == Repaint { row: 0, column: 0, number: 1 }
expect Repaint.read("J10=9") == Repaint { row: 9, column: 9, number: 9 }
expect Repaint.read(each("", "=", "B4", "B4=", "=3", "B=3", "4=3", "4B=3", "B4=3=3")) is none
expect Repaint.read(each("b4=3", "É4=3", "BB4=3", "B4 =3", "B4=3 ", "B4=3,C3=2")) is none
expect Repaint.read(each("B04=3", "B+4=3", "B4=03", "B4=+3", "B4=3.0")) is none
expect Repaint.read(each("K1=1", "A0=1", "A11=1", "B4=0", "B4=10", "B4=-3")) is none
expect Repaint.read(each("A-9223372036854775808=1", "A99999999999999999999=1")) is none

test "a repaint is read back from its text" (repaint: Repaint) {
  expect Repaint.read("{repaint}") == repaint
}

test "a stray character anywhere spoils it" (stray: Char) {
  (text, at) = ("B4=3", each(0..=4))
  expect Repaint.read("{text[..at]}{stray}{text[at..]}") is none
}

fn repaints_of(text: Str) -> List<Repaint> {
  text.words().map(word => Repaint.read(word) else panic("a repaint can't be read"))
}

fn found_mistake(repaints: [Repaint], grid: Grid) -> Mistake? {
  check_fit(repaints, grid) catch misfit { return misfit.mistake }
  none
}

fn model_mistake(repaint: Repaint, grid: Grid) -> Mistake? {
  if repaint.row >= grid.rows or repaint.column >= grid.columns { return :off_the_grid }
  if (repaint.row + 1, repaint.column + 1) == (grid.rows, grid.columns) { return :on_the_goal }
  model = Model { columns: grid.columns, numbers: List.filled(grid.size(), Int(repaint.number)) }
  landings = model.landings(repaint.row * grid.columns + repaint.column)
  if landings.is_empty() { :allows_no_jump } else { none }
}

test "one repaint fits just when it leaves a numbered square with a jump" {
  grid = Grid { rows: each(3..=10), columns: each(3..=10) }
  for place in 0..100 {
    for number in 1..=9 {
      repaint = Repaint { row: place / 10, column: place % 10, number }
      expect found_mistake([repaint], grid) == model_mistake(repaint, grid)
    }
  }
}

test "a square can't be given twice, even with the same number" {
  grid = Grid { rows: 6, columns: 6 }
  twice = each("B4=3 B4=3", "B4=3 B4=2", "B4=3 A1=1 B4=2")
  expect found_mistake(repaints_of(twice), grid) == :given_twice
  expect found_mistake(repaints_of("B4=3 B5=3 C4=3 D2=3"), grid) is none
}

fn repainted(
  picture: Str,
  text: Str,
  level: Level = :standard,
  limits: Limits = Limits {},
) -> Maze {
  apply(Maze.of(board_of(picture), level, limits), repaints_of(text))
}

test "the named squares change, and the answers are worked out afresh" {
  made = repainted(seed_1_rows, "B4=3 F5=5")
  expect made.board == board_of("512241 423145 531312 431242 233245 44412*")
  expect (made.jump_count(), made.dead_end_count()) == (18, 2)
}

test "no repaint, or one that a square already has, leaves the maze as it was" {
  expect repainted(seed_1_rows, each("", "B4=4", "A1=5 E6=2")) == repainted(seed_1_rows, "")
  expect repainted(seed_1_rows, "").board == board_of(seed_1_rows)
}

test "a repaint that breaks a rule is refused" {
  expect repainted(seed_1_rows, each("B1=2", "E1=5")) fails :unreached_square
  expect repainted(seed_1_rows, "C2=1") fails :tied_routes
  expect repainted(seed_1_rows, "A4=1") fails :no_dead_end
  expect repainted(seed_1_rows, "A2=1") fails :no_forward_trail
  expect repainted(seed_1_rows, "A1=2") fails :no_backward_trail
  expect repainted("1213 1213 111*", "A2=3", :beginner) fails :traps_a_beginner
}

test "a repaint that breaks a limit is refused" {
  picture = "333323 112332 333333 133331 211223 22232*"
  limits = Limits { jumps: JumpRange { fewest: 5, most: 7 }, longest: 3, wander: 100 }
  expect repainted(picture, "D3=2", :beginner, limits).limits == limits
  expect repainted(picture, "A3=5", :beginner, limits) fails :wrong_jump_count
  expect repainted(picture, "B1=5", :beginner, limits) fails :number_too_large

  // These have wanders of 100 and 102.
  expect repainted(picture, "B1=2", :beginner, limits).board.numbers[1] == 2
  expect repainted(picture, "C3=2", :beginner, limits) fails :wander_too_high
}

test "repaints are judged together, and not one at a time" {
  for alone in ["A1=2", "B2=3"] { expect repainted(seed_1_rows, alone) fails _ }
  expect repainted(seed_1_rows, each("A1=2 B2=3", "B2=3 A1=2")).jump_count() == 5

  for alone in ["A1=1", "B4=1"] { _ = repainted(seed_1_rows, alone) }
  expect repainted(seed_1_rows, "A1=1 B4=1") fails :tied_routes
}

// The search didn't choose these boards, so nothing has steered them away from odd routes.
test "every single repaint of a maze is refused, or gives true answers and clear pictures" {
  set_time_limit(120s)
  (original, recipe) = quick_maze(each(shapes), each(Level.all))
  (grid, level) = (recipe.request.grid, recipe.request.level)
  var accepted_count = 0
  for square in 0..grid.goal() {
    for number in 1..=grid.longest_jump(square) {
      repaint = Repaint { row: grid.row(square), column: grid.column(square), number }
      made = apply(original, [repaint]) catch _ { continue }
      accepted_count += 1

      var model = model_of(original.board)
      model.numbers[square] = number
      expect model.shortest_routes() == [made.route.map(at => Int(at))]
      expect model.dead_ends().size == made.dead_end_count()
      expect model.dead_ends().is_empty() == (level is :beginner)
      for drawn in [key.draw(made), trap_map.draw(made)] {
        svg = drawn.svg(recipe)
        expect drawn_model(svg) == model
        expect_clear_sheet(svg)
      }
    }
  }

  // Each square accepts the number that it has, so some of these were real changes.
  expect accepted_count > grid.goal()
}
