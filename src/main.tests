// These tests run the real main on a simulated machine, and read what a plain run prints and saves.
// Other subjects are in refusal.tests and the files named main_*.tests.
import server/scenarios { CommandResult, run_command }
import ./reading { drawn_arcs, drawn_model, tiles }
import ./runs { names, picture, picture_names, pictures, printed_arguments, read_printed_grid }

pub fn with_tool(scene: fn()) { scenarios.run(main, autostart: false, scene) }

test "the printed answers are right for the printed grid" with scenarios {
  with_tool(() => {
    level = each("", " --beginner")
    arguments = "--rows 4 --columns 5{level} --seed 7 --changes 2000"
    run = run_command(arguments)
    expect run.exit_code == 0 and run.stderr == ""

    model = read_printed_grid(run.stdout, 4)
    route = model.only_shortest_route()
    dead_ends = if model.dead_ends().is_empty() { "none" } else { names(model, model.dead_ends()) }
    lines = run.stdout.lines()
    expect lines[0] == "    A  B  C  D  E"
    expect lines[1..=4].map(line => line[..2]) == [" 1", " 2", " 3", " 4"]
    expect lines[6] == "Route ({route.size - 1} jumps): {names(model, route)}"
    expect lines[7] == "Dead ends: {dead_ends}"
    expect lines[8] == "Made by: rabbit-jumps {arguments}"
    expect (dead_ends == "none") == (level == " --beginner")
  })
}

test "a run with no seed says how to repeat it" with scenarios {
  with_tool(() => {
    first = run_command("--changes 3000")
    expect run_command(printed_arguments(first)) == first
  })
}

test "runs with no seed pick different ones" with scenarios {
  with_tool(() => {
    expect run_command("--rows 4 --changes 1000") != run_command("--rows 4 --changes 1000")
  })
}

// Any change to the search or its rating can fail this. Make one knowingly, since the commands on
// sheets that were already printed will then make other mazes.
test "a command that was printed earlier still makes its maze" with scenarios {
  with_tool(() => {
    stdout = """
          A  B  C  D  E
       1  1  3  1  3  4
       2  4  3  1  1  3
       3  2  2  1  1  4
       4  1  2  2  3  *

      Route (8 jumps): A1 B1 B4 D4 A4 A3 C3 C4 E4
      Dead ends: A2 B2 E2
      Made by: rabbit-jumps --rows 4 --columns 5 --seed 7 --changes 2000

      """
    expect run_command("--rows 4 --columns 5 --seed 7 --changes 2000") == CommandResult { stdout }
  })
}

test "the grid is 6 by 6, and gets 200000 changes, unless the options say otherwise" {
  recipe = Options {
    out: none,
    beginner: false,
    jumps: none,
    longest: none,
    wander: none,
    seed: 9,
  }.recipe()

  expect recipe.command() == "rabbit-jumps --rows 6 --columns 6 --seed 9 --changes 200000"
}

test "the pictures show the printed grid" with scenarios {
  with_tool(() => {
    run = run_command("--rows 5 --columns 4 --seed 3 --changes 2000 --out yard")
    expect drawn_model(picture(each(picture_names))) == read_printed_grid(run.stdout, 5)
  })
}

test "each picture is saved under its own name, so the plan gives nothing away" with scenarios {
  with_tool(() => {
    command = "--rows 5 --columns 4{each("", " --beginner")} --seed 3 --changes 2000"
    model = read_printed_grid(run_command("{command} --out yard").stdout, 5)
    route = model.only_shortest_route()

    plan_svg = picture("plan.svg")
    expect plan_svg.contains("<title>Rabbit Jumps by Number<")
    expect not plan_svg.contains("class=\"arc\"") and not plan_svg.contains("class=\"badge\"")
    painted = tiles(plan_svg)
    for tile in painted {
      expect painted.all(other => (other.fill == tile.fill) == (other.number == tile.number))
    }

    expect picture("key.svg").contains("<title>The key<")
    expect drawn_arcs(picture("key.svg")).map(arc => arc.to) == route[1..]
    expect picture("map.svg").contains("<title>Dead ends and false trails<")
    for svg in pictures() { expect svg.contains(">rabbit-jumps {command}</text>") }
  })
}

test "with no limits, only the key has the Difficulty line" with scenarios {
  with_tool(() => {
    run = run_command(
      "--rows 5 --columns 4{each("", " --beginner")} --seed 3 --changes 2000 --out yard"
    )
    expect not run.stdout.contains("Difficulty")
    expect pictures().map(svg => svg.contains("Difficulty")) == [false, true, false]
  })
}

test "the plan tells a child to start again, unless it is for beginners" with scenarios {
  with_tool(() => {
    level = each("", " --beginner")
    expect run_command("--rows 5 --columns 4{level} --seed 3 --changes 2000 --out yard").exit_code
      == 0
    advice = ">Going round in circles? Go back to the rabbit and start again.<"
    expect picture("plan.svg").contains(advice) == (level == "")
  })
}
