import ./board { Grid }
import ./key
import ./maze { Level }
import ./plan
import ./samples { quick_maze }
import ./trap_map

test "the command is read back from each sheet" {
  (made, recipe) = quick_maze(Grid { rows: 5, columns: 4 }, each(Level.all))
  for drawn in [plan.draw(made.board, made.level), key.draw(made), trap_map.draw(made)] {
    expect command_on(drawn.svg(recipe)) == recipe.command()
  }
}

// This is the end of a key that an earlier version saved.
const old_foot = """
  <text class="advice" x="-100" y="401">Difficulty: numbers up to 2, about 58 jumps at random</text>
  </g>
  <text x="-100" y="440" font-size="12" fill="#6f6c78">rabbit-jumps --rows 3 --columns 4 --beginner --jumps 4 --longest 2 --wander 58 --seed 1 <tspan x="-100" dy="18">--changes 200000</tspan></text>
  </g>
  </svg>
  """

expect command_on(old_foot)
  == "rabbit-jumps --rows 3 --columns 4 --beginner --jumps 4 --longest 2 --wander 58 --seed 1 --changes 200000"

test "a sheet that was cut short never gives a part of its command" {
  for size in 0..old_foot.size {
    expect command_on(old_foot[..size]) is none
      or command_on(old_foot[..size]) == command_on(old_foot)
  }
}
