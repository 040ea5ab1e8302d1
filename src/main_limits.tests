// What a run prints and saves with --jumps, --longest or --wander.
import server/scenarios { CommandResult, run_command }
import ./main { with_tool }
import ./reading { command_lines }
import ./runs { picture, pictures, read_printed_grid, small_search }

test "a command with limits that was printed earlier still makes its maze" with scenarios {
  with_tool(() => {
    stdout = """
          A  B  C  D  E  F
       1  1  1  1  3  1  2
       2  2  3  3  3  3  3
       3  3  3  1  1  2  1
       4  3  3  1  3  3  1
       5  2  3  2  1  3  3
       6  1  3  2  1  1  *

      Route (8 jumps): A1 A2 C2 C5 C3 B3 B6 E6 F6
      Dead ends: B2 E2 B5 E5
      Difficulty: numbers up to 3, about 421 jumps at random
      Made by: rabbit-jumps --rows 6 --columns 6 --jumps 8-10 --longest 3 --wander 500 --seed 1 --changes 2000

      """
    expect run_command("--jumps 8-10 --longest 3 --wander 500 --seed 1 --changes 2000")
      == CommandResult { stdout }
  })
}

test "with any limit, the printout and the key say how hard the maze is" with scenarios {
  with_tool(() => {
    limits =
      each("--jumps 6", "--longest 3", "--wander 1000000", "--jumps 5-7 --longest 9 --wander 300")
    run = run_command("{small_search} {limits} --out yard")
    [.., dead_ends, difficulty, made_by] = run.stdout.lines() else panic("nothing was printed")
    expect dead_ends.starts_with("Dead ends: ")
    expect read_printed_grid(run.stdout, 4).difficulty_lines().has(difficulty)
    expect picture("key.svg").contains(">{difficulty}</text>")
    expect pictures().map(svg => svg.contains("Difficulty")) == [false, true, false]

    arguments = "--rows 4 --columns 5 {limits} --seed 7 --changes 2000"
    expect made_by == "Made by: rabbit-jumps {arguments}"
    for svg in pictures() {
      expect command_lines(svg).join("") == "rabbit-jumps {arguments}"
    }

    expect run_command(arguments) == run
  })
}

test "the command lists the limits in one order, and a range of one number as that number"
    with scenarios {
  with_tool(() => {
    stdout = """
          A  B  C  D
       1  1  2  1  1
       2  1  1  2  2
       3  1  1  1  *

      Route (4 jumps): A1 B1 B3 C3 D3
      Dead ends: none
      Difficulty: numbers up to 2, about 58 jumps at random
      Made by: rabbit-jumps --rows 3 --columns 4 --beginner --jumps 4 --longest 2 --wander 58 --seed 1 --changes 200000

      """
    expect run_command(
      "--seed 1 --wander 58 --longest 2 --jumps 4-4 --beginner --rows 3 --columns 4"
    ) == CommandResult { stdout }
  })
}

test "a range that just reaches the jumps that are needed is searched" with scenarios {
  with_tool(() => {
    run = run_command("--rows 5 --columns 5 --jumps 1-4 --longest 2 --seed 1 --changes 4000")
    expect run.stdout.contains("Route (4 jumps)")
  })
}

test "--help gives the cure for a short route" with scenarios {
  with_tool(() => {
    cure = "rabbit-jumps --rows 10 --columns 10 --beginner --longest 3 --jumps 35-99"
    expect run_command("--help").stdout.contains(cure)
  })
}
