// What the tests of main share: quick commands, and ways to read what a run printed and saved. Most
// of them save in a folder named yard.
import io
import server/scenarios { CommandResult, main_host, read_file, run_command, write_file }
import ./model { Model }

pub const small_search = "--rows 4 --columns 5 --seed 7 --changes 2000"

pub fn read_printed_grid(output: Str, rows: Size) -> Model {
  cells = output.lines()[1..=rows].flat_map(line => line[2..].words().map(cell => "{cell}"))
  numbers = cells.filter_map(cell => cell.replace("*", "0").to_int())
  Model { columns: cells.size / rows, numbers }
}

pub fn names(model: Model, squares: [Int]) -> Text {
  squares.map(at => "{Char(u8(65 + at % model.columns))}{at / model.columns + 1}").join(" ")
}

// The options of the command that a run printed.
pub fn printed_arguments(run: CommandResult) -> Str {
  (_, some(arguments)) = run.stdout.cut_text("Made by: rabbit-jumps ") else panic("no command")
  arguments.trim()
}

pub const picture_names = ["plan.svg", "key.svg", "map.svg"]

pub fn picture(name: Str, folder: Str = "yard") -> Text {
  read_file("{folder}/{name}") else panic("a picture is missing")
}

pub fn pictures(folder: Str = "yard") -> List<Text> {
  picture_names.map(name => picture(name, folder))
}

pub fn yard_exists() -> Bool { main_host().run_function(() => io.exists("yard")) }
pub fn saved_names() -> List<Text> { main_host().run_function(() => io.list_names("yard")) }

// Each entry's name, kind, size, time and identity, and its text if it is a file.
pub fn yard_contents() -> List<(Text, io.Stat, Text?)> {
  main_host().run_function(() => io.Folder.open_to_read("yard").list()).map(entry => {
    text = if entry.stat.kind is :file { read_file("yard/{entry.name}") } else { none }
    (entry.name, entry.stat, text)
  })
}

pub const new_maze = "--rows 3 --columns 4 --changes 200 --seed 2"

// Leaves an old maze and a file of the user's in yard, and the new maze in fresh.
pub fn set_up_yard() {
  expect run_command("--rows 3 --columns 4 --changes 200 --seed 1 --out yard").exit_code == 0
  expect run_command("{new_maze} --out fresh").exit_code == 0
  write_file("yard/quote.txt", "keep")
}
