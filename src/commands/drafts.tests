// What a pack leaves when it's interrupted, and what the next one does with that.
import file_details
import file_trees
import io
import sim
import tasks
import server/scenarios {
  CommandResult, HostProcess, check_all_or_nothing, main_host, read_file, read_file_bytes,
  run_command, start_command, write_file,
}

import ../main { Sizes, packed_show, show, with_sizes, with_tiny_sections, with_tool }

test "whatever fails, the output is the old table or the new one" with scenarios {
  with_tool(() => check_all_or_nothing("pack show.txt -r 100 -o old.cue"))
}

test "whatever fails while a long list is packed, the output is old or new" with scenarios {
  with_tiny_sections(() => check_all_or_nothing("pack show.txt -r 100 -o old.cue"))
}

fn drafts_in(folder: Path) -> List<Text> {
  names = main_host().run_function(() => io.list_names(folder) catch e { panic("{e}") })
  names.filter(name => file_trees.is_unfinished(name))
}

// Starts a pack, and stops it once it has a draft that it hadn't before. Returns that draft's name.
fn start_drafting(output: Str, folder: Path) -> (HostProcess, Text) {
  before = drafts_in(folder)
  process = start_command("pack show.txt -r 100 -o {output}")
  while process.exit_code() is none {
    if drafts_in(folder).first_where(name => not before.has(name)) is some(draft) {
      process.signal(:stop)
      return (process, draft)
    }

    _ = tasks.sleep(100us)
  }

  panic("it made no draft")
}

fn kill_all(processes: [HostProcess]) {
  for process in processes {
    process.signal(:kill)
    expect process.wait_for_exit(1s) is not none
  }
}

test "the next pack removes the drafts of two that were interrupted together" with scenarios {
  with_tiny_sections(() => {
    kill_all(List.filled_by(2, _ => start_drafting("old.cue", ".").0))
    expect drafts_in(".").size == 2
    expect run_command("pack show.txt -r 100 -o old.cue") == CommandResult {}
    expect drafts_in(".") == []
  })
}

test "a pack removes every abandoned draft of its table, and nothing else" (count: u8)
    with scenarios {
  name = sim.one_of(["a.cue", ".A", "\u{c9}".repeat(125), "a".repeat(250)])
  with_sizes(Sizes { list_section: sim.one_of([8, 1000]) }, () => {
    write_file("show.txt", show)
    write_file("out/.{name.first_bytes(9)}.notes", "mine")
    main_host().run_function(
      () => file_details.make_symlink_below(io.Folder.open_to_edit("."), "link", "out/{name}")
    )
    own = ["out/{name}", "link"]
    others: List<Text> = ["out/a.cue.old", "out/a", "out/A.cue"]

    var running = List<HostProcess>(), interrupted = List<HostProcess>(), kept = List<Text>()
    for _ in 0..count % 6 {
      output = if Sim.below(3) > 0 { sim.one_of(own) } else { sim.one_of(others) }
      (process, draft) = start_drafting(output, "out")
      is_running = Sim.below(3) == 0
      if is_running { running.push(process) } else { interrupted.push(process) }
      if is_running or others.has(output) { kept.push(draft) }
    }

    kill_all(interrupted)
    expect run_command("pack show.txt -r 100 -o {sim.one_of(own)}") == CommandResult {}
    expect drafts_in("out") == kept.sorted()
    expect read_file("out/.{name.first_bytes(9)}.notes") == "mine"
    for process in running {
      process.signal(:cont)
      expect process.wait_for_exit(1m) == 0
    }

    expect read_file_bytes("out/{name}") == packed_show
  })
}
