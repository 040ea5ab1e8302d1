// A save gives the command of each sheet that it replaces.
import file_details
import tasks
import server/scenarios { CommandResult, main_host, read_file, run_command, write_file }
import ./board { Grid }
import ./main { with_tool }
import ./plan
import ./recipe { Recipe }
import ./repaint { Repaint }
import ./runs {
  new_maze, picture, picture_names, pictures, printed_arguments, set_up_yard, yard_contents,
}
import ./samples { longest_recipe, random_board }
import ./search { Request }

fn notice(arguments: Str) -> Text {
  "rabbit-jumps: replacing the sheets of: rabbit-jumps {arguments}\n"
}

test "a second run with no seed says how to make the first maze again" with scenarios {
  with_tool(() => {
    request = "--rows 5 --columns 5 --beginner --changes 2000 --out nursery"
    first = run_command(request)
    second = run_command(request)
    expect second.exit_code == 0 and second.stderr == notice(printed_arguments(first))
    expect run_command(printed_arguments(first)) == first
  })
}

fn expect_notice_of(recipe: Recipe) {
  drawn = plan.draw(random_board(recipe.request.grid, 1), recipe.request.level)
  write_file("yard/plan.svg", drawn.svg(recipe))
  run = run_command("{new_maze} --out yard")
  expect run.exit_code == 0
  expect run.stderr == notice(recipe.command().trim_prefix("rabbit-jumps "))
}

test "a save gives the whole command of any sheet that it replaces" (
  request: Request,
  repaints: List<Repaint>,
) with scenarios {
  with_tool(() => expect_notice_of(Recipe(request, repaints)))
}

test "a save gives even the longest command whole" with scenarios {
  grid = Grid { rows: 10, columns: each(3, 10) }
  with_tool(() => expect_notice_of(longest_recipe(grid, grid.goal())))
}

const old_mazes: List<Text> = [
  "--rows 3 --columns 4 --seed 1 --changes 200",
  "--rows 3 --columns 3 --seed 2 --changes 200",
  "--rows 3 --columns 4 --seed 2 --changes 201",
]

// Puts the sheet of this name and command in yard.
fn leave_sheet(name: Str, arguments: Str) {
  expect run_command("{arguments} --out spare").exit_code == 0
  write_file("yard/{name}", picture(name, "spare"))
}

test "a save gives each other command once, in the order plan, key, map" with scenarios {
  set_time_limit(120s)
  with_tool(() => {
    var wanted = List<Text>()
    for name in picture_names {
      match each(0..old_mazes.size + 2) {
        0 => {}
        1 => leave_sheet(name, new_maze)
        choice => {
          leave_sheet(name, old_mazes[choice - 2])
          wanted.push_unique(notice(old_mazes[choice - 2]))
        }
      }
    }

    fresh = run_command("{new_maze} --out fresh")
    expect run_command("{new_maze} --out yard")
      == CommandResult { ..fresh, stderr: wanted.join("") }
    expect pictures() == pictures("fresh")
  })
}

// Whether the disk reported an error in this file.
fn has_failed_to_read(name: Str) -> Bool {
  Fs.read.calls.any(
    call => call.result is :failed(:other) and call.args.at is :below(_, path) and path == name
  )
}

test "however a save ends, each old sheet is still there or its command was given" with scenarios {
  with_tool(() => {
    for i, name in picture_names { leave_sheet(name, old_mazes[i]) }
    before = pictures()

    run = simulate(() => run_command("{new_maze} --out yard"))
    for i, name in picture_names {
      if has_failed_to_read(name) { continue }
      expect read_file("yard/{name}") == before[i] or run.stderr.contains(notice(old_mazes[i]))
    }
  })
}

test "a save says nothing of a file that can't be read, or shows no command" with scenarios {
  with_tool(() => {
    leave_sheet("key.svg", old_mazes[0])
    leave_sheet("plan.svg", old_mazes[1])
    svg = picture("plan.svg")
    match each(0..5) {
      0 => main_host().run_function(() => file_details.chmod("yard/plan.svg", 0o200))
      1 => write_file("yard/plan.svg", "")
      2 => write_file("yard/plan.svg", [0xff, 0xfe, 0])
      3 => write_file("yard/plan.svg", svg.cut_text("0</text>\n</g>\n</svg>").0)
      else => write_file("yard/plan.svg", svg.replace("--changes 200", "--changes 200; rm key.svg"))
    }

    run = run_command("{new_maze} --out yard")
    expect run.exit_code == 0 and run.stderr == notice(old_mazes[0])
  })
}

test "of two runs at once, the later gives the command of the earlier" with scenarios {
  with_tool(() => {
    leave_sheet("map.svg", old_mazes[2])
    runs = simulate(only: [:slow], () => {
      tasks.map(old_mazes[..2], arguments => run_command("{arguments} --out yard"))
    })

    later = if picture("plan.svg").contains(old_mazes[0]) { 0 } else { 1 }
    expect runs[1 - later].stderr == notice(old_mazes[2])
    expect runs[later].stderr == notice(old_mazes[1 - later])
  })
}

test "a sheet that the machine is too busy to read stays as it was" with scenarios {
  with_tool(() => {
    set_up_yard()
    before = yard_contents()
    Fs.read.answer_next(:failed(each(:too_many, :busy)))
    run = run_command("{new_maze} --out yard")
    expect run.exit_code == 3 and run.stderr.contains("yard/plan.svg")
    expect yard_contents() == before
  })
}
