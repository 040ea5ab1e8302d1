// How misleading a trail is on a 6 by 6 grid whose route has 14 jumps.
fn lure_of(fork: Size, squares: List<Square>) -> Int {
  lure(FalseTrail { fork, depth: squares.size - 1, squares }, 14, Grid { rows: 6, columns: 6 })
}

// The first jumps of a walk that turns at every square.
fn staircase(jumps: Size) -> List<Square> { List.filled_by(jumps + 1, i => i / 2 * 7 + i % 2) }

test "a deeper trail is more misleading, up to a limit" {
  for depth in 2..7 {
    expect lure_of(3, staircase(depth + 1)) > lure_of(3, staircase(depth))
  }

  expect lure_of(3, staircase(9)) == lure_of(3, staircase(7))
}

test "an earlier trail is more misleading, by up to three times" {
  for fork in 0..12 {
    expect lure_of(fork, staircase(4)) > lure_of(fork + 2, staircase(4))
  }

  expect lure_of(0, staircase(4)) <= 3 * lure_of(13, staircase(4))
}

test "jumps that shuttle along one line add nothing" {
  expect lure_of(3, [0, 4, 1, 5, 2]) == lure_of(3, staircase(2))
}
