import server/scenarios { CommandResult, run_command }
import ./main { with_tool }
import ./runs { pictures, saved_names, small_search, yard_contents, yard_exists }

test "a number that is out of range is refused" with scenarios {
  with_tool(() => {
    arguments = each("--rows 2", "--columns 11", "--changes 0", "--seed -1", "--seed carrot")
    run = run_command(arguments)
    expect run.exit_code == 2 and run.stdout == "" and run.stderr.contains(arguments.cut(' ').0)
  })
}

test "a limit that is malformed or out of bounds is refused by name" with scenarios {
  with_tool(() => {
    limit = each(
      "--jumps 0",
      "--jumps 100",
      "--jumps 8-5",
      "--jumps 5-",
      "--jumps -5",
      "--jumps",
      "--longest 1",
      "--longest 10",
      "--longest 2-3",
      "--longest",
      "--wander 0",
      "--wander 1000001",
      "--wander 99.5",
    )
    run = run_command("--out yard {limit}")
    expect run.exit_code == 2 and run.stdout == "" and run.stderr.contains(limit.cut(' ').0)
    expect not yard_exists()
  })
}

test "a beginner's 3 by 3 is refused as a wrong option" with scenarios {
  with_tool(() => {
    stderr = "rabbit-jumps: --beginner needs a grid larger than 3 by 3\n"
    effort = each("--changes 500", "", "--seed 1 --changes 1000000000")
    expect run_command("--rows 3 --columns 3 --beginner {effort} --out yard")
      == CommandResult { exit_code: 2, stderr }
    expect not yard_exists()
  })
}

test "a wrong --repaint is refused before any search" with scenarios {
  with_tool(() => {
    (arguments, reason) = each(
      ("--seed 1 --repaint", "needs a value"),
      ("--seed 1 --repaint b4=3", "such as B4=3"),
      ("--seed 1 --repaint B4=0", "such as B4=3"),
      ("--seed 1 --repaint K1=1", "such as B4=3"),
      ("--seed 1 --repaint G1=1", "G1=1: that square is off the grid"),
      ("--seed 1 --repaint B4=3 --repaint A7=1", "A7=1: that square is off the grid"),
      ("--seed 1 --repaint F6=1", "F6=1: that's the carrot's square"),
      ("--seed 1 --repaint C3=4", "C3=4: every jump of that length would leave the grid"),
      (
        "--seed 1 --repaint B4=3 --repaint A1=1 --repaint B4=3",
        "B4=3: that square was given twice",
      ),
      ("--repaint B4=3", "needs the --seed"),
    )
    run = run_command("--changes 1000000000 --out yard {arguments}")
    expect run.exit_code == 2 and run.stdout == ""
    expect run.stderr.contains("--repaint") and run.stderr.contains(reason)
    expect not yard_exists()
  })
}

test "--jumps below what the grid needs is refused at once" with scenarios {
  with_tool(() => {
    (limits, needed) = each(
      ("--jumps 3-5 --longest 2", 6),
      ("--jumps 1", 3),
      ("--jumps 2", 3),
      ("--jumps 1-2", 3),
      ("--jumps 1 --rows 3 --columns 3 --longest 9", 3),
      ("--jumps 2 --longest 5", 3),
      ("--jumps 2 --longest 4", 4),
      ("--jumps 1 --rows 5", 2),
      ("--jumps 3 --rows 10 --columns 4 --longest 3 --beginner", 4),
      ("--jumps 1-9 --rows 10 --columns 10 --longest 2", 10),
    )
    stderr = "rabbit-jumps: --jumps is too low: this grid needs at least {needed}\n"
    others = each("--changes 1000000000 --out yard", "--seed 1 --changes 500")
    expect run_command("{limits} {others}") == CommandResult { exit_code: 2, stderr }
    expect not yard_exists()
  })
}

test "the jumps that a grid is said to need are enough for a maze" with scenarios {
  set_time_limit(120s)
  with_tool(() => {
    (rows, columns) = (each(3..=10), each(3..=10))

    // On a large oblong, two jumps take a search of full length.
    if rows != columns and rows * columns > 30 { return }
    request = "--rows {rows} --columns {columns} --seed 1"
    (_, some(figure)) = run_command("{request} --jumps 1").stderr.cut_text("needs at least ")
      else panic("no figure was given")
    expect [1000, 20_000].any(changes => {
      run_command("{request} --jumps {figure.trim()} --changes {changes}").exit_code == 0
    })
  })
}

test "of several refusals that apply, the first is reported" with scenarios {
  with_tool(() => {
    (arguments, exit_code, message) = each(
      (
        "--rows 3 --columns 3 --beginner --jumps 1 --repaint J9=1",
        2,
        "--beginner needs a grid larger than 3 by 3",
      ),
      ("--jumps 1 --repaint G1=1", 2, "--repaint needs the --seed of the maze that was painted"),
      (
        "--jumps 1 --seed 1 --repaint A10=1 --repaint J2=1",
        2,
        "--repaint J2=1: that square is off the grid",
      ),
      ("--rows 5 --jumps 1", 2, "--jumps is too low: this grid needs at least 2"),
      (
        "--rows 10 --columns 10 --seed 1 --changes 1 --repaint A1=1",
        1,
        "no maze was found. Try more --changes, or a larger grid.",
      ),
    )
    expect run_command(arguments)
      == CommandResult { exit_code, stderr: "rabbit-jumps: {message}\n" }
  })
}

test "a search that finds nothing says so" with scenarios {
  with_tool(() => {
    stderr = "rabbit-jumps: no maze was found. Try more --changes, or a larger grid.\n"
    expect run_command("--rows 10 --columns 10 --seed 1 --changes 1")
      == CommandResult { exit_code: 1, stderr }
  })
}

test "a search that finds nothing makes no folder, and leaves old pictures alone" with scenarios {
  with_tool(() => {
    hopeless = each("--rows 3 --columns 4 --beginner --seed 1 --changes 1", "--seed 1 --changes 1")
    expect run_command("{hopeless} --out yard").exit_code == 1
    expect not yard_exists()

    expect run_command("--rows 4 --columns 4 --seed 3 --changes 500 --out yard").exit_code == 0
    before = pictures()
    expect run_command("{hopeless} --out yard").exit_code == 1
    expect pictures() == before
    expect saved_names() == ["key.svg", "map.svg", "plan.svg"]
  })
}

test "a search that finds nothing within its limits says so, and leaves old pictures alone"
    with scenarios {
  with_tool(() => {
    expect run_command("{small_search} --out yard").exit_code == 0
    before = yard_contents()
    hopeless =
      each("--longest 2 --changes 1", "--jumps 99 --changes 500", "--wander 1 --changes 500")
    stderr =
      "rabbit-jumps: no maze was found within these limits. Loosen them, or try more --changes.\n"
    expect run_command("{hopeless} --seed 1 --out yard") == CommandResult { exit_code: 1, stderr }
    expect yard_contents() == before
  })
}

test "wherever more changes are advised, more changes find a maze" with scenarios {
  set_time_limit(120s)
  with_tool(() => {
    request = "--rows {each(3..=10)} --columns {each(3..=10)}{each("", " --beginner")} --seed 1"
    first = run_command("{request} --changes 1")
    expect (first.exit_code == 2) == request.starts_with("--rows 3 --columns 3 --beginner")
    if first.stderr.contains("Try more --changes") {
      expect [300, 3000].any(changes => run_command("{request} --changes {changes}").exit_code == 0)
    }
  })
}

const keep_advice =
  "Keep the limit as it is, since changing it can make another maze. Try another number or square."

test "a refusal says to keep the limit just when it names one" {
  harm = "{harm_of(each(Flaw.all))}"
  expect harm.ends_with(". {keep_advice}") == harm.contains("--")
}

test "a repaint that would spoil the maze says why, and leaves old pictures alone" with scenarios {
  with_tool(() => {
    expect run_command("{small_search} --out yard").exit_code == 0
    before = yard_contents()
    limited = "--jumps 8-10 --longest 3 --wander 500 --seed 1 --changes 2000"
    (arguments, harm) = each(
      (
        "{small_search} --repaint A1=4",
        "the carrot or another square couldn't be reached from the rabbit",
      ),
      ("{small_search} --repaint D1=2", "two routes would tie for the shortest"),
      ("{small_search} --repaint E2=2", "it would have no dead end"),
      ("{limited} --repaint A1=2", "it would have no false trail for someone who works backward"),
      ("{limited} --repaint C2=4", "its route wouldn't be within --jumps. {keep_advice}"),
      ("{limited} --repaint D2=4", "a number would be above --longest. {keep_advice}"),
    )
    stderr = "rabbit-jumps: --repaint would spoil the maze: {harm}\n"
    expect run_command("{arguments} --out yard") == CommandResult { exit_code: 1, stderr }
    expect yard_contents() == before
  })
}
