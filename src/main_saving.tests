// A save replaces the three pictures as a set, however it ends.
import file_details
import io
import server/scenarios {
  check_concurrent, main_host, read_file, read_file_bytes, run_command, write_file,
}
import ./main { with_tool }
import ./runs {
  new_maze, picture, picture_names, pictures, saved_names, set_up_yard, yard_contents,
}

test "a run replaces the three pictures, and nothing else in the folder" with scenarios {
  with_tool(() => {
    arguments = "--rows 4 --columns 4 --seed 3 --changes 500"
    expect run_command("{arguments} --out fresh") == run_command(arguments)
    for name in ["plan.svg", "key.svg", "map.svg", "site.svg"] { write_file("yard/{name}", "old") }
    expect run_command("{arguments} --out yard").exit_code == 0
    expect pictures() == pictures("fresh")
    expect read_file("yard/site.svg") == "old"
    expect saved_names() == ["key.svg", "map.svg", "plan.svg", "site.svg"]
  })
}

test "pictures that can't be saved are reported" with scenarios {
  with_tool(() => {
    write_file("yard", "not a folder")
    run = run_command("--rows 4 --columns 4 --seed 3 --changes 2000 --out yard")
    expect run.exit_code == 3 and run.stdout == "" and run.stderr.contains("yard")
    expect read_file("yard") == "not a folder"
  })
}

test "a picture isn't saved through a link, over a file of another name" with scenarios {
  with_tool(() => {
    link: Path = "yard/{each(picture_names)}"
    write_file("yard/approved.svg", "old")
    main_host().run_function(() => file_details.make_symlink("approved.svg", link))
    run = run_command("--rows 4 --columns 4 --seed 3 --changes 500 --out yard")
    expect read_file("yard/approved.svg") == "old"
    expect run.exit_code == 3 and run.stdout == "" and run.stderr.contains("symbolic link")
  })
}

test "a key that is a link doesn't leave a new plan beside the old key" with scenarios {
  with_tool(() => {
    expect run_command("--seed 1 --changes 500 --out yard").exit_code == 0
    before = pictures()
    main_host().run_function(() => {
      io.rename("yard/key.svg", "yard/copy.svg")
      file_details.make_symlink("copy.svg", "yard/key.svg")
    })

    expect run_command("--seed 2 --changes 500 --out yard").exit_code == 3
    expect ["plan.svg", "copy.svg", "map.svg"].map(name => picture(name)) == before
  })
}

fn expect_harmless_failure(culprit: Str) {
  before = yard_contents()
  run = run_command("{new_maze} --out yard")
  expect run.exit_code == 3 and run.stdout == "" and run.stderr.contains("yard/{culprit}")
  expect not run.stderr.contains("replacing")
  expect yard_contents() == before
}

type Obstacle = link | broken_link | empty_folder | full_folder | read_only_file

test "a name that can't be saved under leaves the folder as it was" with scenarios {
  with_tool(() => {
    set_up_yard()
    (name, obstacle) = (each(picture_names), each(Obstacle.all))
    path: Path = "yard/{name}"
    main_host().run_function(() => {
      io.remove(path)
      match obstacle {
        :link => file_details.make_symlink("quote.txt", path)
        :broken_link => file_details.make_symlink("nowhere", path)
        :empty_folder => io.make_folders(path)
        :full_folder => {
          io.make_folders(path)
          io.save("{path}/keep.txt", "keep")
        }
        :read_only_file => {
          io.save(path, "approved")
          file_details.chmod(path, 0o444)
        }
      }
    })

    expect_harmless_failure(name)
  })
}

test "a disk that fills up during any picture leaves the folder as it was" with scenarios {
  with_tool(() => {
    set_up_yard()
    sizes = pictures("fresh").map(svg => svg.size)
    index = each(0..3)
    room = sizes[..index].sum() + each(0, sizes[index] / 2, sizes[index] - 1)
    main_host().edit_disk(disk => disk.free_bytes = room)
    expect_harmless_failure(picture_names[index])
  })
}

// Some disks only say that they are full when a file is synced.
test "a picture that can't be synced leaves the folder as it was" with scenarios {
  with_tool(() => {
    set_up_yard()
    index = each(0..3)

    // The first sync is for the folder's own name.
    main_host().set_disk_fault(:error_after(1 + index))
    expect_harmless_failure(picture_names[index])
  })
}

// Whether each picture in yard is either missing, or the one from this set.
fn has_only(set: [Text]) -> Bool {
  for i, name in picture_names {
    if read_file_bytes("yard/{name}") is some(found) and found != set[i].bytes { return false }
  }

  true
}

test "however a save ends, it leaves whole pictures of one maze, and the next one tidies up"
    with scenarios {
  with_tool(() => {
    set_up_yard()
    (before, wanted) = (pictures(), pictures("fresh"))

    run = simulate(() => run_command("{new_maze} --out yard"))
    expect has_only(before) or has_only(wanted)
    if run.exit_code == 3 { expect run.stdout == "" and run.stderr.contains("yard") }
    if run.exit_code != 0 { expect run_command("{new_maze} --out yard").exit_code == 0 }

    expect pictures() == wanted and read_file("yard/quote.txt") == "keep"
    expect saved_names() == ["key.svg", "map.svg", "plan.svg", "quote.txt"]
  })
}

test "a save that succeeds removes the working files of earlier runs, and no others"
    with scenarios {
  with_tool(() => {
    set_up_yard()
    for name in [".plan.svg.new", ".plan.svg.mine.saving~", "key.svg~", "map.svg.tmp"] {
      write_file("yard/{name}", "keep")
    }

    wanted = saved_names()

    // These are the names that a killed run leaves.
    for name in [".plan.svg.4abaf57633c35eca.saving~", ".key.svg.f47024bf33abc614.saving~"] {
      write_file("yard/{name}", "<svg")
    }

    run = simulate(() => run_command("{new_maze} --out yard"))
    if run.exit_code != 0 { expect run_command("{new_maze} --out yard").exit_code == 0 }
    expect saved_names() == wanted
  })
}

test "two runs into one folder leave the pictures of one maze" with scenarios {
  arguments = "--rows 4 --columns 4 --changes 500 --out yard"
  with_tool(() => check_concurrent("{arguments} --seed 1", "{arguments} --seed 2"))
}
