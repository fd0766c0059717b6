// These tests run the real main on a simulated machine.
import server/scenarios {
  CommandResult, check_all_or_nothing, read_file, read_file_bytes, run_command, write_file,
}

const show = "# Act 1\r\n0\r\n1504000  # house to half\r\n9000000"
const packed_show: [u8; 11] = ['C', 'U', 'E', 1, 100, 3, 0, 150, 255, 0xee, 0x05]

fn with_tool(scene: fn()) {
  scenarios.run(main, autostart: false, files: [("show.txt", show), ("old.cue", "old")], scene)
}

test "pack writes the table" with scenarios {
  with_tool(() => {
    expect run_command("pack show.txt --rate 100 --out show.cue") == CommandResult {}
    expect read_file_bytes("show.cue") == packed_show
  })
}

test "a mistake is reported with its line, and the old table is kept" with scenarios {
  with_tool(() => {
    write_file("bad.txt", "# Act 1\n20\n\n10\n")
    expect run_command("pack bad.txt -r 100 -o old.cue") == CommandResult {
      exit_code: 1,
      stderr: "cuepack: line 4: this cue starts before the one above it\n",
    }

    expect read_file("old.cue") == "old"
  })
}

test "pack won't overwrite its cue list" with scenarios {
  with_tool(() => {
    expect run_command("pack show.txt -r 100 -o ./show.txt").exit_code == 2
    expect read_file("show.txt") == show
  })
}

test "a missing file, or a rate that's missing or out of range, exits with 2" with scenarios {
  with_tool(() => {
    expect run_command("pack x -r 100 -o old.cue")
      == CommandResult { exit_code: 2, stderr: "cuepack: \"x\": no such file or folder\n" }
    for rate in ["", " -r 0", " -r 1000001", " -r 29.97"] {
      expect run_command("pack show.txt -o old.cue{rate}").exit_code == 2
    }

    expect read_file("old.cue") == "old"
  })
}

test "whatever fails, the output is the old table or the new one" with scenarios {
  with_tool(() => check_all_or_nothing("pack show.txt -r 100 -o old.cue"))
}
