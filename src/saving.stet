// Saves the three pictures as a set, so that a folder never holds pictures of two mazes.
import file_changes { PendingFile, SaveOptions }
import io
import system
import ./old_sheet

// This is a hundred times the largest sheet, so that a stray file can't use up the memory.
const max_sheet_bytes = 16_000_000

// `command` is the one on the new pictures.
pub fn save_set(path: Path, command: Str, plan_svg: Str, key_svg: Str, map_svg: Str) {
  // Only pictures are removed, and not until all three new ones are on the disk.
  claim before io.Folder.remove(_, name, _) {
    (name == "plan.svg" or name == "key.svg" or name == "map.svg")
      and write_in_full(svg: plan_svg) returned _
      and write_in_full(svg: key_svg) returned _
      and write_in_full(svg: map_svg) returned _
  }

  // No picture is removed unread, or until the user has every other command that was read.
  claim before io.Folder.remove(_, name, _) {
    io.Folder.read_text(path: name) called and every io.Folder.read_text(_, _, _) returned svg {
      if old_sheet.command_on(svg) is some(shown) { shown == command or is_told(shown) }
    }
  }

  // No new picture takes its name until every old one is gone for good.
  claim before PendingFile.commit(_) {
    is_removed("plan.svg") and is_removed("key.svg") and is_removed("map.svg")
  }

  // No file is changed in another way.
  claim never uses files except [
    files.read,
    io.Folder.open_or_create,
    io.Folder.lock,
    file_changes.with_uncommitted_file_in,
    write_in_full,
    io.Folder.remove,
    PendingFile.commit,
  ]

  // A Folder follows no link inside it, which could lead to a file of another name.
  folder = io.Folder.open_or_create(path)

  // Two runs at once take turns.
  _lock = folder.lock()
  replaced = other_commands(folder, command)
  with_draft(folder, "plan.svg", plan_svg, plan => {
    with_draft(folder, "key.svg", key_svg, key => {
      with_draft(folder, "map.svg", map_svg, map => {
        // The old pictures may be the only record of a painted maze, so they stay if this fails.
        for other in replaced {
          tell(other) catch reason { fail io.error(path, reason) }
        }

        // Three files can't be replaced in one step, so the old ones all go before a new one comes.
        folder.remove("plan.svg")
        folder.remove("key.svg")
        folder.remove("map.svg")
        plan.commit()
        key.commit()
        map.commit()
      })
    })
  })
}

spec fn is_removed(name: Str) -> Bool { io.Folder.remove(path: name, durable: true) returned _ }

spec fn is_told(command: Str) -> Bool { Stderr.write(bytes: notice(command).bytes) returned :done }

// Each command on the old pictures, once, apart from this one.
fn other_commands(folder: io.Folder, command: Str) -> List<Text> {
  var others = List<Text>()
  for name in ["plan.svg", "key.svg", "map.svg"] {
    svg = folder.read_text(name, max_sheet_bytes) catch e {
      // A machine that's busy for now doesn't make the picture unreadable.
      if e.reason.is_transient() { fail e }
      continue
    }

    if old_sheet.command_on(svg) is some(shown) and shown != command { others.push_unique(shown) }
  }

  others
}

fn notice(command: Str) -> Text { "rabbit-jumps: replacing the sheets of: {command}\n" }

// The log would cut a long command short, and wouldn't say if the line was lost.
fn tell(command: Str) {
  if Stderr.write(notice(command)) is :failed(reason) { fail reason }
}

// Writes a picture in full to a working file, which is removed unless `then` commits it. This
// removes one that a killed run left, and fails if `name` is a link, a folder or a read-only file.
fn with_draft(folder: io.Folder, name: Str, svg: Str, then: fn(PendingFile) fails io.Error) {
  // The draft would be refused too, but only as "access is denied".
  if folder.stat(name)?.kind == :link { fail folder.error(name, :link) }

  file_changes.with_uncommitted_file_in(folder, name, SaveOptions { mode: 0o666 }, draft => {
    write_in_full(draft, svg) catch reason { fail folder.error(name, reason) }
    then(draft)
  })
}

// A commit syncs too, but by then the old pictures are gone.
fn write_in_full(draft: PendingFile, svg: Str) {
  claim if succeeds { system.OpenFile.sync returned _ }
  claim before system.OpenFile.sync(_) {
    system.OpenFile.write_at(at: 0, data: svg.bytes) returned _
  }

  draft.file.write_at(0, svg)
  draft.file.sync()
}
