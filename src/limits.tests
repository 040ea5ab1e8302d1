expect JumpRange.read("6") == JumpRange { fewest: 6, most: 6 }
expect JumpRange.read("1-99") == JumpRange { fewest: 1, most: 99 }
expect JumpRange.read(each("", "-", "5-", "-5", "5--7", "5-7-9", "5 - 7", "5.5", "six")) is none
expect JumpRange.read(each("0", "100", "0-5", "5-100", "8-5", "99999999999999999999")) is none

test "a range of one number is written as that number" {
  expect "{JumpRange { fewest: 5, most: 5 }} {JumpRange { fewest: 5, most: 7 }}" == "5 5-7"
}

test "a range is read back from its text" (range: JumpRange) {
  expect JumpRange.read("{range}") == range
}

test "the jumps that are needed follow from those of a rabbit who may choose each length" {
  (grid, longest) = (Grid { rows: each(3..=10), columns: each(3..=10) }, each(2..=9))
  var row = 1, column = 1, jumps = 0
  while (row, column) != (grid.rows, grid.columns) {
    if row < grid.rows {
      row = min(row + longest, grid.rows)
    } else {
      column = min(column + longest, grid.columns)
    }

    jumps += 1
  }

  expect Limits { longest }.jumps_to_cross(grid) == jumps
  if jumps == 2 and grid.rows == grid.columns { jumps = 3 }
  expect Limits { longest }.jumps_needed(grid) == jumps
}
