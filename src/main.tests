// These tests run the real main on a simulated machine.
import server/scenarios { CommandResult, check_concurrent, read_file, run_command, write_file }
import ./model { Model }
import ./reading { drawn_model }

fn with_tool(scene: fn()) { scenarios.run(main, autostart: false, scene) }

fn read_printed_grid(output: Str, rows: Size) -> Model {
  cells = output.lines()[1..=rows].flat_map(line => line[2..].words().map(cell => "{cell}"))
  numbers = cells.filter_map(cell => cell.replace("*", "0").to_int())
  Model { columns: cells.size / rows, numbers }
}

fn names(model: Model, squares: [Int]) -> Text {
  squares.map(at => "{Char(u8(65 + at % model.columns))}{at / model.columns + 1}").join(" ")
}

test "the printed answers are right for the printed grid" with scenarios {
  with_tool(() => {
    level = each("", " --beginner")
    arguments = "--rows 4 --columns 5{level} --seed 7 --changes 2000"
    run = run_command(arguments)
    expect run.exit_code == 0 and run.stderr == ""

    model = read_printed_grid(run.stdout, 4)
    [route] = model.shortest_routes() else panic("there should be one shortest route")
    dead_ends = if model.dead_ends().is_empty() { "none" } else { names(model, model.dead_ends()) }
    lines = run.stdout.lines()
    expect lines[0] == "    A  B  C  D  E"
    expect lines[6] == "Route ({route.size - 1} jumps): {names(model, route)}"
    expect lines[7] == "Dead ends: {dead_ends}"
    expect lines[8] == "Made by: rabbit-jumps {arguments}"
    expect (dead_ends == "none") == (level == " --beginner")
  })
}

test "a run with no seed says how to repeat it" with scenarios {
  with_tool(() => {
    first = run_command("--changes 3000")
    (_, some(arguments)) = first.stdout.cut_text("Made by: rabbit-jumps ") else panic("no recipe")
    expect run_command(arguments.trim()) == first
  })
}

test "a search that finds nothing says so" with scenarios {
  with_tool(() => {
    stderr = "rabbit-jumps: no maze was found. Try more --changes, or a larger grid.\n"
    expect run_command("--rows 3 --columns 3 --beginner --changes 500")
      == CommandResult { exit_code: 1, stderr }
  })
}

test "a number that is out of range is refused" with scenarios {
  with_tool(() => {
    arguments = each("--rows 2", "--columns 11", "--changes 0", "--seed -1", "--seed carrot")
    run = run_command(arguments)
    expect run.exit_code == 2 and run.stdout == "" and run.stderr.contains(arguments.cut(' ').0)
  })
}

fn picture(name: Str) -> Text {
  read_file("yard/{name}.svg") else panic("a picture is missing")
}

test "the pictures show the printed grid" with scenarios {
  with_tool(() => {
    run = run_command("--rows 5 --columns 4 --seed 3 --changes 2000 --out yard")
    expect drawn_model(picture(each("plan", "key", "map"))) == read_printed_grid(run.stdout, 5)
  })
}

test "pictures that can't be saved are reported" with scenarios {
  with_tool(() => {
    write_file("yard", "not a folder")
    run = run_command("--rows 4 --columns 4 --seed 3 --changes 2000 --out yard")
    expect run.exit_code == 3 and run.stdout == "" and run.stderr.contains("yard")
    expect read_file("yard") == "not a folder"
  })
}

test "two runs into one folder leave the pictures of one maze" with scenarios {
  arguments = "--rows 4 --columns 4 --changes 500 --out yard"
  with_tool(() => check_concurrent("{arguments} --seed 1", "{arguments} --seed 2"))
}
