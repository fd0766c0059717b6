// What `pack` saves, and what it refuses.
import io
import sim
import server/scenarios { CommandResult, read_file, read_file_bytes, run_command, write_file }
import ../cue_list { CueList, Mistake }
import ../main {
  Sizes, any_rate, any_sizes, any_times, list_of, packed_show, refusal, show, timecode_listing,
  tool_with, with_sizes, with_tiny_sections, with_tool,
}

import ../packed
import ../plain_table
import ../rates { Rate }
import ../ticks { Micros }

const no_cues: LogLine = "the list has no cues"

const too_late: LogLine = "the delay makes a cue due after 2^63 - 1 microseconds"

// Good lists

test "pack writes the table" with scenarios {
  with_tool(() => {
    expect run_command("pack show.txt --rate 100 --out show.cue") == CommandResult {}
    expect read_file_bytes("show.cue") == packed_show
  })
}

test "a list may have a byte order mark, blank lines, indents and leading zeros" with scenarios {
  with_tool(() => {
    write_file("show.txt", "\u{feff} 5000\r\n\r\n\t5000 # with it\r\n14999\r\n2555000\n05095000")
    expect run_command("pack show.txt --rate 100 --out show.cue") == CommandResult {}
    expect run_command("unpack show.cue") == CommandResult {
      stdout: """
        # 5 cues at 100 Hz
        # tick\tmicroseconds
        1\t10000
        1\t10000
        1\t10000
        256\t2560000
        510\t5100000

        """,
    }
  })
}

test "a comment can hold control characters, and only a line feed ends it" with scenarios {
  with_tool(() => {
    write_file("odd.txt", "0  # caf\u{e9} \u{1}\u{7f}\u{c}1000\u{2028}2000\n4000\n")
    expect run_command("pack odd.txt --rate 100 --out show.cue --delay 4000") == CommandResult {}
    expect run_command("unpack show.cue")
      == CommandResult { stdout: "# 2 cues at 100 Hz\n# tick\tmicroseconds\n0\t0\n1\t10000\n" }
  })
}

test "a byte order mark is skipped at the start of a list, and nowhere else" with scenarios {
  with_sizes(Sizes { list_section: each(1, 2, 3, 4, 8, 1000) }, () => {
    mark: List<u8> = [0xef, 0xbb, 0xbf]
    write_file("show.txt", mark + "5000\n".bytes)
    expect run_command("pack show.txt -r 1000 -o show.cue") == CommandResult {}
    expect read_file_bytes("show.cue") == plain_table.write([5000], Rate.whole(1000))

    write_file("show.txt", concat([mark, "5000\n", mark, "6000\n"]))
    expect run_command("pack show.txt -r 1000 -o show.cue")
      == refusal("line 2: {Mistake.not_a_time.message}")
  })
}

test "the header has the right size, however bad the guess at the count" with scenarios {
  with_sizes(Sizes { list_section: 64 }, () => {
    comments = "# no cues here\n".repeat(40)
    (text, count) =
      each(("{"5\n".repeat(128)}{comments}", 128), ("{comments}{"5\n".repeat(127)}{comments}", 127))

    rate = each(Rate.whole(100), rates.video_30)
    write_file("show.txt", text)
    expect run_command("pack show.txt -r {rate} -o show.cue") == CommandResult {}
    expect read_file_bytes("show.cue") == plain_table.write(List<Micros>.filled(count, 5), rate)
  })
}

// Refused lists

test "a mistake is reported with its line, and the old table is kept" with scenarios {
  with_tool(() => {
    write_file("bad.txt", "# Act 1\n20\n\n10\n")
    expect run_command("pack bad.txt -r 100 -o old.cue")
      == refusal("line 4: this cue starts before the one above it")

    expect read_file("old.cue") == "old"
  })
}

test "a long list's mistake is reported, and nothing written, whatever the output" with scenarios {
  with_tiny_sections(() => {
    write_file("show.txt", "{show}\n10\n")
    output = each("old.cue", "no/such.cue", "/dev/stdout")
    expect run_command("pack show.txt -r 100 -o {output}")
      == refusal("line 5: this cue starts before the one above it")

    expect read_file("old.cue") == "old"
  })
}

test "a CR that ends a comment is a mistake, and the old table is kept" with scenarios {
  with_tool(() => {
    write_file("mac.txt", "0\n# act one\r1504000\r")
    expect run_command("pack mac.txt --rate 100 --out old.cue")
      == refusal("line 2: lines have to end with LF or CR LF, and not with CR alone")
    expect read_file("old.cue") == "old"
  })
}

test "zeros that start in a comment are a mistake, and the old table is kept" with scenarios {
  with_tool(() => {
    zeros = List.filled(24, u8(0))
    write_file("zeros.txt", concat(["0\n1504000  # house", zeros, "lights up\n12000000\n"]))
    result = run_command("pack zeros.txt --rate 100 --out old.cue")
    expect result.exit_code == 1 and result.stdout == ""
    expect result.stderr.starts_with("cuepack: line 2: ") and result.stderr.contains("NUL")
    expect read_file("old.cue") == "old"
  })
}

test "a list with no cues is refused, and the old table is kept" with scenarios {
  with_tool(() => {
    write_file("empty.txt", "")
    write_file("notes.txt", "# act one\r\n\r\n  # not timed yet\r\n")
    result = run_command("pack {each("empty.txt", "notes.txt --delay 2000000")} -r 100 -o old.cue")
    expect result.exit_code == 1 and result.stdout == "" and result.stderr.contains("no cues")
    expect read_file("old.cue") == "old"
  })
}

test "no list without cues is packed, whatever its length, its delay or the output" (count: u8)
    with scenarios {
  lines = List.filled_by(count % 64, _ => sim.one_of(["\n", " \t\r\n", "# 1500\n", "  # go\r\n"]))
  text = sim.one_of(["", "\u{feff}"]) + lines.join("") + sim.one_of(["", " ", "# 7"])
  delay = sim.one_of([0, 2_000_000, Int.max_value()])
  command = "pack show.txt -r {any_rate()} --delay {delay} -o"
  with_sizes(any_sizes(), () => {
    write_file("show.txt", text)
    write_file("old.cue", "old")
    for output in ["old.cue", "no/such.cue", "/dev/stdout"] {
      expect run_command("{command} {output}") == refusal("{no_cues}")
    }

    // A mistake is reported instead.
    write_file("show.txt", "{text}\ngo")
    expect run_command("{command} old.cue")
      == refusal("line {lines.size + 2}: {Mistake.not_a_time.message}")
    expect read_file("old.cue") == "old"
  })
}

// Files and rates

test "pack won't overwrite its cue list" with scenarios {
  with_tool(() => {
    result = run_command("pack show.txt -r 100 -o ./show.txt")
    expect result.exit_code == 2 and result.stdout == "" and result.stderr.contains("overwrite")
    expect read_file("show.txt") == show
  })
}

test "a missing file, or a rate that's missing or out of range, exits with 2" with scenarios {
  with_tool(() => {
    expect run_command("pack x -r 100 -o old.cue")
      == CommandResult { exit_code: 2, stderr: "cuepack: \"x\": no such file or folder\n" }
    for rate in ["", " -r 0", " -r 1000001", " -r 29.98"] {
      expect run_command("pack show.txt -o old.cue{rate}").exit_code == 2
    }

    expect read_file("old.cue") == "old"
  })
}

test "a decimal that isn't a video rate, or a bad fraction, exits with 2" with scenarios {
  with_tool(() => {
    result = run_command("pack show.txt -o old.cue -r {each("12.5", "-0.5", "1/2", "25/0")}")
    expect result.exit_code == 2 and result.stderr.contains("fraction")
    expect read_file("old.cue") == "old"
  })
}

test "a fraction that reduces to a whole rate packs to version 2" with scenarios {
  with_tool(() => {
    expect run_command("pack show.txt --rate 200/2 --out show.cue") == CommandResult {}
    expect read_file_bytes("show.cue") == packed_show
  })
}

// Delays

test "a delay of whole ticks changes only the first delta" with scenarios {
  with_tool(() => {
    expect run_command("pack show.txt --rate 100 --out show.cue --delay 2000000")
      == CommandResult {}
    expect read_file_bytes("show.cue")
      == packed.with_crc(['C', 'U', 'E', 2, 100, 3, 0xc8, 0x96, 0xff, 0xee, 0x05])
    expect run_command("unpack show.cue") == CommandResult {
      stdout: "# 3 cues at 100 Hz\n# tick\tmicroseconds\n200\t2000000\n350\t3500000\n1100\t11000000\n",
    }
  })
}

test "a show can be delayed to start at 01:00:00;00" with scenarios {
  with_tool(() => {
    expect run_command("pack show.txt -r 29.97 -o show.cue --delay 3599996400") == CommandResult {}
    expect run_command("unpack show.cue --timecode drop") == timecode_listing("30000/1001", [
      "107892\t3599996400\t01:00:00;00",
      "107937\t3601497900\t01:00:01;15",
      "108162\t3609005400\t01:00:09;00",
    ])
  })
}

test "a delay of 0 changes nothing" with scenarios {
  with_tool(() => {
    expect run_command("pack show.txt -r 100 -o show.cue --delay 0") == CommandResult {}
    expect read_file_bytes("show.cue") == packed_show
  })
}

test "a cue can be due at 2^63 - 1 microseconds, and no later" with scenarios {
  with_sizes(Sizes { list_section: each(2, 1000) }, () => {
    write_file("late.txt", "0\n9223372036853775807\n")
    write_file("old.cue", "old")
    for options in ["-r 100 --delay 2000000", "-r 1000000 --delay 1000001"] {
      for output in ["old.cue", "no/such.cue", "/dev/stdout"] {
        expect run_command("pack late.txt {options} -o {output}") == refusal("{too_late}")
      }
    }

    expect read_file("old.cue") == "old"
    expect run_command("pack late.txt -r 1000000 -o late.cue --delay 1000000") == CommandResult {}
    expect run_command("unpack late.cue") == CommandResult {
      stdout: """
        # 2 cues at 1000000 Hz
        # tick\tmicroseconds
        1000000\t1000000
        9223372036854775807\t9223372036854775807

        """,
    }
  })
}

test "a delay that's negative, too large or not whole exits with 2" with scenarios {
  with_tool(() => {
    delay = each("-1", "9223372036854775808", "1.5", "1.0", "1e6", "2s")
    result = run_command("pack show.txt -r 100 -o old.cue --delay {delay}")
    expect result.exit_code == 2 and result.stdout == "" and result.stderr.contains("--delay")
    expect read_file("old.cue") == "old"
  })
}

// Generated lists, most of them against the plain version

// Packs show.txt line by line, as the first version of the command did. The delay is added to each
// time, as a crew would by hand.
fn plain_pack(rate: Rate, delay: Micros) -> u8 {
  var cues = CueList.new(), line_number = 0
  io.reader("show.txt").each_line(line => {
    line_number += 1
    cues.add_line(line)
  }) catch Mistake(mistake) {
    return io.report(1, "cuepack: line {line_number}: {mistake.message}")
  }

  if cues.times.is_empty() { return io.report(1, "cuepack: {no_cues}") }

  var due_times = List<Micros>()
  for time in cues.times {
    due_times.push(time.checked_add(delay) else return io.report(1, "cuepack: {too_late}"))
  }

  io.save("show.cue", plain_table.write(due_times, rate))
  0
}

fn any_good_list(count: Size) -> List<u8> {
  var text = List<u8>()
  if Sim.below(4) == 0 { text.extend([0xef, 0xbb, 0xbf]) }
  for time in any_times(count) {
    text.extend(
      "{time}{sim.one_of(["\n", "\n", "\r\n", "  # wait for the band\n", "\n\n# Act 2\n"])}"
    )
  }

  text
}

fn any_cue_list(count: Size) -> List<u8> {
  var text = any_good_list(count)
  at = Sim.below(text.size + 1)
  match Sim.below(8) {
    0 => text.truncate(at)
    1 => text.insert(at, sim.one_of<u8>(['\r', '\n', '0', 'x']))
    2 => text.replace_range(at, at, [0xef, 0xbb, 0xbf])
    3 => text.pop()
    else => {}
  }

  text
}

// The command's result, and the table that it leaves.
fn outcome_of(
  program: concurrent fn() -> u8,
  text: [u8],
  options: Str,
) -> (CommandResult, List<u8>?) {
  var outcome: (CommandResult, List<u8>?) = (CommandResult {}, none)
  scenarios.run(program, autostart: false, files: [("show.txt", text), ("show.cue", "old")], () => {
    outcome = (run_command("pack show.txt {options} -o show.cue"), read_file_bytes("show.cue"))
  })

  outcome
}

test "pack agrees with the plain version, on right and wrong lists" (count: u8) with scenarios {
  (text, rate, sizes) = (any_cue_list(count), any_rate(), any_sizes())
  expect outcome_of(() => tool_with(sizes), text, "-r {rate}")
    == outcome_of(() => plain_pack(rate, 0) catch _ { 2 }, text, "-r {rate}")
}

test "pack agrees with the plain version on delayed lists" (count: u8) with scenarios {
  (times, rate, sizes) = (any_times(count), any_rate(), any_sizes())

  // The second kind makes some cue due at the latest time, so that any after it are too late.
  delay = Micros(sim.one_of([
    Sim.below(10.pow(Sim.below(19))),
    Int.max_value() - (times.get(Sim.below(2 * times.size + 1)) else times.last() else 0),
  ]))

  (text, options) = (list_of(times), "-r {rate} --delay {delay}")
  expect outcome_of(() => tool_with(sizes), text, options)
    == outcome_of(() => plain_pack(rate, delay) catch _ { 2 }, text, options)
}

test "a delay hides no mistake, and is added once if a list opens with comments" (count: u8)
    with scenarios {
  text = concat(["# pre-show\n".repeat(Sim.below(4)), any_cue_list(count)])
  (rate, sizes, delay) = (any_rate(), any_sizes(), Micros(Sim.below(4_000_000_000)))
  options = "-r {rate} --delay {delay}"
  expect outcome_of(() => tool_with(sizes), text, options)
    == outcome_of(() => plain_pack(rate, delay) catch _ { 2 }, text, options)
}

test "zeros in place of any part of a list are refused, at the line where they start" (count: u8)
    with scenarios {
  var text = any_good_list(1 + Int(count))
  from = Sim.below(text.size)
  text[from..=from + Sim.below(min(sim.one_of([1, 40, 4096]), text.size - from))].fill(0)
  (sizes, line) = (any_sizes(), 1 + text[..from].count(byte => byte == '\n'))

  (result, table) = outcome_of(() => tool_with(sizes), text, "-r 100")
  expect result.exit_code == 1 and table == "old".bytes
  expect result.stderr.starts_with("cuepack: line {line}: ") and result.stderr.contains("NUL")
}
