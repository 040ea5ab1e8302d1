// What a run prints and saves with --repaint.
import server/scenarios { CommandResult, run_command }
import ./main { with_tool }
import ./reading { command_lines, drawn_arcs, drawn_model }
import ./runs { names, picture, pictures, read_printed_grid, small_search }

test "the printout and the sheets describe the repainted grid" with scenarios {
  with_tool(() => {
    arguments = "--rows 4 --columns 5{each("", " --longest 4")} --seed 7 --changes 2000"
    var model = read_printed_grid(run_command(arguments).stdout, 4)
    model.numbers[10] = 1
    model.numbers[2] = 2
    route = model.only_shortest_route()

    run = run_command("--repaint A3=1 {arguments} --repaint C1=2 --out yard")
    expect read_printed_grid(run.stdout, 4) == model
    lines = run.stdout.lines()
    expect lines[6] == "Route ({route.size - 1} jumps): {names(model, route)}"
    expect lines[7] == "Dead ends: {names(model, model.dead_ends())}"
    expect model.difficulty_lines().has(lines[8]) == arguments.contains("--longest")
    expect drawn_arcs(picture("key.svg")).map(arc => arc.to) == route[1..]
    expect model.difficulty_lines().any(line => picture("key.svg").contains(">{line}</text>"))
    expect picture("map.svg").contains("from {model.dead_ends().size} of the 20 squares")

    repeated = "{arguments} --repaint C1=2 --repaint A3=1"
    expect lines.last() == "Made by: rabbit-jumps {repeated}"
    for svg in pictures() {
      expect drawn_model(svg) == model
      expect command_lines(svg).join("") == "rabbit-jumps {repeated}"
    }

    expect run_command("{repeated} --out fresh") == run and pictures("fresh") == pictures()
  })
}

test "repaints that change nothing only add to the command, in reading order" with scenarios {
  with_tool(() => {
    plain = run_command(small_search).stdout.trim_end()
    stdout = "{plain} --repaint B1=3 --repaint E1=4 --repaint A2=4\n"
    expect run_command("{small_search} --repaint A2=4 --repaint E1=4 --repaint B1=3")
      == CommandResult { stdout }
  })
}

test "--help warns against changing a limit for a repaint" with scenarios {
  with_tool(
    () => expect run_command("--help").stdout.contains("changing one can make another maze")
  )
}
