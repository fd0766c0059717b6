// Both commands, while another program or another run changes their files.
import file_details
import io
import sim
import tasks
import server/scenarios {
  CommandResult, check_concurrent, main_host, read_file, read_file_bytes, run_command, write_file,
}

import ../main {
  Sizes, list_of, packed_show, plain_unpack, show, with_sizes, with_tiny_sections, with_tool,
}

import ../plain_table
import ../rates { Rate }
import ../ticks { Micros }

// Runs the command, and makes the change just before one of its file operations. The test is
// repeated for each of them. Also returns the change's result, or none if the command ended first.
fn run_with_change<T>(
  command: Str,
  operation_limit: Int,
  change: concurrent fn() -> T,
) -> (CommandResult, T?) {
  operation = each(1..=operation_limit)
  _ = tasks.sleep(1s)  // So the change gives its file a later modification time.
  (result, changed) =
    sim.pause_at_file_operation(operation, 1m, () => run_command(command), _ => change())
  if operation == operation_limit { expect changed is none }  // So no operation was left out.
  (result, changed)
}

// Lists

test "a list that changes while it's packed is never packed as a mix of old and new"
    with scenarios {
  // The lines have one width, so that a mix of two lists would pass for a list.
  before: List<Micros> = List.filled_by(16, i => 1_000_000 + 100_000 * i)
  after: List<Micros> = match each(0..4) {
    0 => before[..2].list()                         // it shrinks
    1 => before + [9_000_000]                       // it grows
    2 => before.map(time => time + 50_000)          // it's rewritten, and a mix would be in order
    else => before.map(time => time / 2 + 500_000)  // a mix would seem to have a mistake
  }

  with_sizes(Sizes { list_section: each(16, 1000) }, () => {
    write_file("show.txt", list_of(before))
    write_file("show.cue", "old")
    (result, change) = run_with_change(
      "pack show.txt -r 100 -o show.cue",
      60,
      () => write_file("show.txt", list_of(after)),
    )
    table = read_file_bytes("show.cue")
    if result == CommandResult {} {
      expect table == plain_table.write(before, Rate.whole(100))
        or table == plain_table.write(after, Rate.whole(100))
    } else {
      stderr = "cuepack: \"show.txt\": it has changed since it was read\n"
      expect result == CommandResult { exit_code: 2, stderr }
      expect change is not none and table == "old".bytes
    }
  })
}

test "a list whose export has paused is refused, and the old table is kept" with scenarios {
  with_tool(() => {
    main_host().run_function(() => {
      export = io.open_to_write("export.txt")
      export.add("0\n1504000\n")
      result = run_command("pack export.txt -r 100 -o old.cue")
      expect result.exit_code == 2 and result.stderr.contains("open for writing")
      expect read_file("old.cue") == "old"
      export.add("9000000\n")
    })

    expect run_command("pack export.txt -r 100 -o old.cue") == CommandResult {}
    expect read_file_bytes("old.cue") == packed_show
  })
}

fn begin_export(text: Str) -> io.File {
  file = io.open_to_write("show.txt") catch e { panic("{e}") }
  file.write_at(0, text) catch e { panic("{e}") }
  file
}

test "whenever an export begins, and by whatever name it's read, half of it is never packed"
    with scenarios {
  before: List<Micros> = List.filled_by(4, i => 1_000_000 + 100_000 * i)
  (name, section_size) = (each("show.txt", "link", "far/link", "hard"), each(16, 1000))
  with_sizes(Sizes { list_section: section_size }, () => main_host().run_function(() => {
    write_file("show.txt", list_of(before))
    write_file("show.cue", "old")
    io.make_folders("far")
    file_details.make_symlink("show.txt", "link")
    file_details.make_symlink("../link", "far/link")
    file_details.make_hard_link("show.txt", "hard")

    // The export's file stays open until the test ends.
    (result, export) = run_with_change(
      "pack {name} -r 100 -o show.cue",
      60,
      () => main_host().run_function(() => begin_export("1050000\n1150000\n")),
    )
    if result == CommandResult {} {
      expect read_file_bytes("show.cue") == plain_table.write(before, Rate.whole(100))
    } else {
      expect result.exit_code == 2 and export is not none and read_file("show.cue") == "old"
      expect result.stderr.contains("open for writing") or result.stderr.contains("has changed")
    }
  }))
}

test "a list that's replaced while it's packed is read as the old one or the new" with scenarios {
  with_tiny_sections(() => {
    write_file("other.txt", "5\n")
    check_concurrent("pack show.txt -r 100 -o old.cue", "pack other.txt -r 100 -o show.txt")
  })
}

// Tables

test "a table that's being replaced is read whole, as the old one or the new" with scenarios {
  with_tool(() => {
    write_file("show.cue", packed_show)
    check_concurrent(
      "pack show.txt -r 25 -o show.cue",
      each("unpack show.cue", "pack show.txt -r 30 -o show.cue"),
    )
  })
}

test "a long table that's being replaced is read as the old one or the new" with scenarios {
  with_sizes(Sizes { held_table: 0, table_piece: 3, listing_block: 32 }, () => {
    write_file("show.txt", show)
    write_file("show.cue", packed_show)
    check_concurrent("pack show.txt -r 25 -o show.cue", "unpack show.cue")
  })
}

test "two runs that pack long lists to one file leave one whole table" with scenarios {
  with_tiny_sections(() => {
    check_concurrent("pack show.txt -r 25 -o old.cue", "pack show.txt -r 30 -o old.cue")
  })
}

test "a table that's rewritten while it's printed gives only the start of one listing"
    with scenarios {
  before = plain_table.write(List.filled_by(16, i => 100_000 * i), Rate.whole(100))
  after = plain_table.write(List.filled_by(each(8, 16, 24), i => 200_000 * i), Rate.whole(100))
  with_sizes(Sizes { held_table: 0, table_piece: 8, listing_block: 32 }, () => {
    write_file("show.cue", before)
    (result, change) = run_with_change("unpack show.cue", 70, () => write_file("show.cue", after))
    if result.exit_code == 0 {
      expect result == plain_unpack(before) or result == plain_unpack(after)
    } else {
      expect result.exit_code == 2 and change is not none
      expect result.stderr == "cuepack: \"show.cue\": it has changed since it was read\n"
      expect plain_unpack(before).stdout.starts_with(result.stdout)
    }
  })
}

test "a short table that's rewritten while it's read is printed as the old one or the new"
    with scenarios {
  before = plain_table.write(List.filled_by(16, i => 100_000 * i), Rate.whole(100))
  after = plain_table.write(
    List.filled_by(each(8, 16, 24), i => 200_000 * i),
    Rate.whole(each(100, 10_000)),
  )
  with_tool(() => {
    write_file("show.cue", before)
    (result, change) = run_with_change("unpack show.cue", 12, () => write_file("show.cue", after))
    expect result == plain_unpack(before) or result == plain_unpack(after)
  })
}
