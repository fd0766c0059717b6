// These tests run the real main on a simulated machine.
import sim
import server/scenarios { CommandResult, read_file, read_file_bytes, run_command, write_file }

import io
import ./cue_list { CueList, Mistake }
import ./deltas
import ./ticks { micros_at }

pub const show = "# Act 1\r\n0\r\n1504000  # house to half\r\n9000000"

pub const packed_show: [u8; 15] = [
  'C', 'U', 'E', 2, 100, 3, 0, 150, 255, 0xee, 0x05, 0x1b, 0x78, 0x79, 0xc2,
]

const version_3_show: [u8; 17] = [
  'C', 'U', 'E', 3, 0xb0, 0xea, 0x01, 3, 0xe9, 0x07, 0, 0x2d, 0xe1, 0x6d, 0x0d, 0x60, 0xd2,
]

const version_1_show: [u8; 11] = ['C', 'U', 'E', 1, 100, 3, 0, 150, 255, 0xee, 0x05]

pub fn with_tool(scene: fn()) {
  scenarios.run(main, autostart: false, files: [("show.txt", show), ("old.cue", "old")], scene)
}

test "pack writes the table" with scenarios {
  with_tool(() => {
    expect run_command("pack show.txt --rate 100 --out show.cue") == CommandResult {}
    expect read_file_bytes("show.cue") == packed_show
  })
}

test "a list may have a byte order mark, blank lines, indents and leading zeros" with scenarios {
  with_tool(() => {
    write_file("show.txt", "\u{feff} 5000\r\n\r\n\t5000 # with it\r\n14999\r\n2555000\n05095000")
    expect run_command("pack show.txt --rate 100 --out show.cue") == CommandResult {}
    expect run_command("unpack show.cue") == CommandResult {
      stdout: """
        # 5 cues at 100 Hz
        # tick\tmicroseconds
        1\t10000
        1\t10000
        1\t10000
        256\t2560000
        510\t5100000

        """,
    }
  })
}

test "a CR that ends a comment is a mistake, and the old table is kept" with scenarios {
  with_tool(() => {
    write_file("mac.txt", "0\n# act one\r1504000\r")
    expect run_command("pack mac.txt --rate 100 --out old.cue")
      == refusal("line 2: lines have to end with LF or CR LF, and not with CR alone")
    expect read_file("old.cue") == "old"
  })
}

test "a mistake is reported with its line, and the old table is kept" with scenarios {
  with_tool(() => {
    write_file("bad.txt", "# Act 1\n20\n\n10\n")
    expect run_command("pack bad.txt -r 100 -o old.cue")
      == refusal("line 4: this cue starts before the one above it")

    expect read_file("old.cue") == "old"
  })
}

test "zeros that start in a comment are a mistake, and the old table is kept" with scenarios {
  with_tool(() => {
    zeros = List.filled(24, u8(0))
    write_file("zeros.txt", concat(["0\n1504000  # house", zeros, "lights up\n12000000\n"]))
    result = run_command("pack zeros.txt --rate 100 --out old.cue")
    expect result.exit_code == 1 and result.stdout == ""
    expect result.stderr.starts_with("cuepack: line 2: ") and result.stderr.contains("NUL")
    expect read_file("old.cue") == "old"
  })
}

test "a comment can hold control characters, and only a line feed ends it" with scenarios {
  with_tool(() => {
    write_file("odd.txt", "0  # caf\u{e9} \u{1}\u{7f}\u{c}1000\u{2028}2000\n4000\n")
    expect run_command("pack odd.txt --rate 100 --out show.cue --delay 4000") == CommandResult {}
    expect run_command("unpack show.cue")
      == CommandResult { stdout: "# 2 cues at 100 Hz\n# tick\tmicroseconds\n0\t0\n1\t10000\n" }
  })
}

test "a list with no cues is refused, and the old table is kept" with scenarios {
  with_tool(() => {
    write_file("empty.txt", "")
    write_file("notes.txt", "# act one\r\n\r\n  # not timed yet\r\n")
    result = run_command("pack {each("empty.txt", "notes.txt --delay 2000000")} -r 100 -o old.cue")
    expect result.exit_code == 1 and result.stdout == "" and result.stderr.contains("no cues")
    expect read_file("old.cue") == "old"
  })
}

test "unpack lists a table that has no cues" with scenarios {
  with_tool(() => {
    expect unpack_bytes(concat(["CUE", [2, 100, 0, 0x18, 0x4b, 0x22, 0x66]]))
      == CommandResult { stdout: "# 0 cues at 100 Hz\n# tick\tmicroseconds\n" }
  })
}

test "pack won't overwrite its cue list" with scenarios {
  with_tool(() => {
    result = run_command("pack show.txt -r 100 -o ./show.txt")
    expect result.exit_code == 2 and result.stdout == "" and result.stderr.contains("overwrite")
    expect read_file("show.txt") == show
  })
}

test "a missing file, or a rate that's missing or out of range, exits with 2" with scenarios {
  with_tool(() => {
    expect run_command("pack x -r 100 -o old.cue")
      == CommandResult { exit_code: 2, stderr: "cuepack: \"x\": no such file or folder\n" }
    for rate in ["", " -r 0", " -r 1000001", " -r 29.98"] {
      expect run_command("pack show.txt -o old.cue{rate}").exit_code == 2
    }

    expect read_file("old.cue") == "old"
  })
}

test "a decimal that isn't a video rate, or a bad fraction, exits with 2" with scenarios {
  with_tool(() => {
    result = run_command("pack show.txt -o old.cue -r {each("12.5", "-0.5", "1/2", "25/0")}")
    expect result.exit_code == 2 and result.stderr.contains("fraction")
    expect read_file("old.cue") == "old"
  })
}

const video_show = "0\n50049\n50050\n60026633\n60060000\n600000000\n3600000000\n"

test "a video rate is packed exactly, and listed with no warning" with scenarios {
  with_tool(() => {
    write_file("show.txt", video_show)
    expect run_command("pack show.txt --rate 29.97 --out show.cue") == CommandResult {}
    expect run_command("unpack show.cue") == CommandResult {
      stdout: """
        # 7 cues at 30000/1001 Hz
        # tick\tmicroseconds
        0\t0
        1\t33367
        2\t66733
        1799\t60026633
        1800\t60060000
        17982\t599999400
        107892\t3599996400

        """,
    }
  })
}

fn timecode_listing(rate: Str, lines: [Text]) -> CommandResult {
  heading = "# {lines.size} cues at {rate} Hz\n# tick\tmicroseconds\ttimecode\n"
  CommandResult { stdout: heading + lines.map(line => "{line}\n").join("") }
}

test "a video table is listed in either style of timecode" with scenarios {
  with_tool(() => {
    write_file("show.txt", video_show)
    expect run_command("pack show.txt --rate 29.97 --out show.cue") == CommandResult {}
    expect run_command("unpack show.cue --timecode drop") == timecode_listing("30000/1001", [
      "0\t0\t00:00:00;00",
      "1\t33367\t00:00:00;01",
      "2\t66733\t00:00:00;02",
      "1799\t60026633\t00:00:59;29",
      "1800\t60060000\t00:01:00;02",
      "17982\t599999400\t00:10:00;00",
      "107892\t3599996400\t01:00:00;00",
    ])

    expect run_command("unpack show.cue --timecode non-drop") == timecode_listing("30000/1001", [
      "0\t0\t00:00:00:00",
      "1\t33367\t00:00:00:01",
      "2\t66733\t00:00:00:02",
      "1799\t60026633\t00:00:59:29",
      "1800\t60060000\t00:01:00:00",
      "17982\t599999400\t00:09:59:12",
      "107892\t3599996400\t00:59:56:12",
    ])
  })
}

test "a fraction that reduces to a video rate has its timecodes" with scenarios {
  with_tool(() => {
    write_file("show.txt", "60043317\n60060000\n599999400\n")
    expect run_command("pack show.txt --rate 120000/2002 --out show.cue") == CommandResult {}
    expect run_command("unpack show.cue --timecode drop") == timecode_listing("60000/1001", [
      "3599\t60043317\t00:00:59;59",
      "3600\t60060000\t00:01:00;04",
      "35964\t599999400\t00:10:00;00",
    ])
  })
}

test "a version 1 table is listed in timecode too, with its warning" with scenarios {
  with_tool(() => {
    write_file("old.cue", concat(["CUE", [1, 25, 1, 65]]))
    expect run_command("unpack old.cue --timecode non-drop") == CommandResult {
      stdout: "# 1 cue at 25 Hz\n# tick\tmicroseconds\ttimecode\n65\t2600000\t00:00:02:15\n",
      stderr: warning,
    }
  })
}

test "a whole rate is listed in non-drop timecode, and not in drop" with scenarios {
  with_tool(() => {
    write_file("show.txt", "19999\n20000\n90061480000\n")
    expect run_command("pack show.txt --rate 50/2 --out show.cue") == CommandResult {}
    expect run_command("unpack show.cue --timecode non-drop") == timecode_listing("25", [
      "0\t0\t00:00:00:00",
      "1\t40000\t00:00:00:01",
      "2251537\t90061480000\t25:01:01:12",
    ])

    expect run_command("unpack show.cue --timecode drop") == unsuited(:drop, "25")
  })
}

fn unsuited(style: Style, rate: Str) -> CommandResult {
  stderr = "cuepack: {style} timecode doesn't suit a table at {rate} Hz\n"
  CommandResult { exit_code: 2, stderr }
}

test "a style is refused even if there are no cues, but damage comes first" with scenarios {
  with_tool(() => {
    table = packed.pack([], Rate.reduced(25, 2))
    write_file("show.cue", table)
    expect run_command("unpack show.cue --timecode non-drop") == unsuited(:non_drop, "25/2")
    write_file("show.cue", table + [0])
    expect run_command("unpack show.cue --timecode non-drop")
      == refusal("the checksum doesn't match, so the table is damaged or cut short")
  })
}

test "an unknown style exits with 2" with scenarios {
  with_tool(() => {
    write_file("show.cue", version_3_show)
    result =
      run_command("unpack show.cue --timecode {each("smpte", "nondrop", "non_drop", "DROP")}")
    expect result.exit_code == 2 and result.stdout == ""
  })
}

test "a fraction that reduces to a whole rate packs to version 2" with scenarios {
  with_tool(() => {
    expect run_command("pack show.txt --rate 200/2 --out show.cue") == CommandResult {}
    expect read_file_bytes("show.cue") == packed_show
  })
}

test "a delay of whole ticks changes only the first delta" with scenarios {
  with_tool(() => {
    expect run_command("pack show.txt --rate 100 --out show.cue --delay 2000000")
      == CommandResult {}
    expect read_file_bytes("show.cue")
      == packed.with_crc(['C', 'U', 'E', 2, 100, 3, 0xc8, 0x96, 0xff, 0xee, 0x05])
    expect run_command("unpack show.cue") == CommandResult {
      stdout: "# 3 cues at 100 Hz\n# tick\tmicroseconds\n200\t2000000\n350\t3500000\n1100\t11000000\n",
    }
  })
}

test "a show can be delayed to start at 01:00:00;00" with scenarios {
  with_tool(() => {
    expect run_command("pack show.txt -r 29.97 -o show.cue --delay 3599996400") == CommandResult {}
    expect run_command("unpack show.cue --timecode drop") == timecode_listing("30000/1001", [
      "107892\t3599996400\t01:00:00;00",
      "107937\t3601497900\t01:00:01;15",
      "108162\t3609005400\t01:00:09;00",
    ])
  })
}

test "a delay of 0 changes nothing" with scenarios {
  with_tool(() => {
    expect run_command("pack show.txt -r 100 -o show.cue --delay 0") == CommandResult {}
    expect read_file_bytes("show.cue") == packed_show
  })
}

const no_cues: LogLine = "the list has no cues"
const too_late: LogLine = "the delay makes a cue due after 2^63 - 1 microseconds"

test "a cue can be due at 2^63 - 1 microseconds, and no later" with scenarios {
  with_sizes(Sizes { list_section: each(2, 1000) }, () => {
    write_file("late.txt", "0\n9223372036853775807\n")
    write_file("old.cue", "old")
    for options in ["-r 100 --delay 2000000", "-r 1000000 --delay 1000001"] {
      for output in ["old.cue", "no/such.cue", "/dev/stdout"] {
        expect run_command("pack late.txt {options} -o {output}") == refusal("{too_late}")
      }
    }

    expect read_file("old.cue") == "old"
    expect run_command("pack late.txt -r 1000000 -o late.cue --delay 1000000") == CommandResult {}
    expect run_command("unpack late.cue") == CommandResult {
      stdout: """
        # 2 cues at 1000000 Hz
        # tick\tmicroseconds
        1000000\t1000000
        9223372036854775807\t9223372036854775807

        """,
    }
  })
}

test "a delay that's negative, too large or not whole exits with 2" with scenarios {
  with_tool(() => {
    delay = each("-1", "9223372036854775808", "1.5", "1.0", "1e6", "2s")
    result = run_command("pack show.txt -r 100 -o old.cue --delay {delay}")
    expect result.exit_code == 2 and result.stdout == "" and result.stderr.contains("--delay")
    expect read_file("old.cue") == "old"
  })
}

test "unpack prints each tick and its time" with scenarios {
  with_tool(() => {
    write_file("show.cue", packed_show)
    expect run_command("unpack show.cue") == CommandResult {
      stdout: "# 3 cues at 100 Hz\n# tick\tmicroseconds\n0\t0\n150\t1500000\n900\t9000000\n",
    }
  })
}

test "unpack prints no cues from a damaged table" with scenarios {
  with_tool(() => {
    write_file("short.cue", version_1_show[..8])
    expect run_command("unpack short.cue")
      == refusal("the header's count of cues is 3, but the table has 2")

    expect run_command("unpack show.txt")
      == refusal("this isn't a packed cue table of version 1, 2 or 3")
  })
}

// With tiny sizes, a short file takes the paths that a long one does.
pub fn with_sizes(sizes: Sizes, scene: fn()) {
  scenarios.run(() => main_with(sizes), autostart: false, scene)
}

fn any_sizes() -> Sizes {
  Sizes {
    list_section: 1 + Sim.below(sim.one_of([20, 400, 4000])),
    held_table: sim.one_of([0, 1000]),
    table_piece: 1 + Sim.below(40),
    listing_block: 10 + Sim.below(300),
  }
}

fn any_rate() -> Rate {
  if Sim.below(2) == 0 { return Rate.whole(sim.one_of([1, 30, 1000, 999_999])) }
  sim.one_of([rates.video_30, Rate.reduced(25, 2), Rate.reduced(1_000_000, 999_999)])
}

fn any_times(count: Size) -> List<Micros> {
  var time = Sim.below(10.pow(Sim.below(19)))
  List.filled_by(count, _ => {
    time += Sim.below(sim.one_of([250_000, 250_000, 60_000_000, 1 << 40]))
    Micros(time)
  })
}

const warning =
  "cuepack: warning: this version 1 table has no checksum, so damage may go unnoticed\n"

pub fn plain_unpack(bytes: [u8], style: Style? = none) -> CommandResult {
  unpacked = packed.unpack(bytes) catch damage { return refusal("{damage}") }

  timecode = if style is some(asked) {
    some(Timecode.of(asked, unpacked.rate) else return unsuited(asked, "{unpacked.rate}"))
  } else {
    none
  }

  var stdout = "# {unpacked.ticks.size.with_noun("cue", "cues")} at {unpacked.rate} Hz\n"
  stdout.add("# tick\tmicroseconds{if style is none { "" } else { "\ttimecode" }}\n")
  for tick in unpacked.ticks {
    stdout.add("{tick}\t{micros_at(tick, unpacked.rate)}")
    if timecode is some(labels) { stdout.add("\t{labels.text(tick)}") }
    stdout.add("\n")
  }

  CommandResult { stdout, stderr: if unpacked.has_checksum { "" } else { warning } }
}

test "unpack agrees with the plain version, on whole and damaged tables" (count: u8)
    with scenarios {
  rate = any_rate()
  var bytes = packed.pack(any_times(count % 64), rate)
  version = if rate.is_whole() { sim.one_of<u8>([1, 2]) } else { 3 }
  bytes.truncate(bytes.size - packed.checksum_size)
  bytes[3] = version

  // Damage that comes before the checksum is worked out has to be found by the other rules.
  is_checksum_right = Sim.below(3) > 0
  if version > 1 and not is_checksum_right { bytes = packed.with_crc(bytes) }
  at = Sim.below(bytes.size)
  match Sim.below(6) {
    0 => bytes.truncate(at)
    1 => bytes[at] = sim.one_of<u8>([0, 128, 255])
    2 => bytes.replace_range(at, at, List.filled(Sim.below(24), u8(255)))
    3 => bytes.replace_range(at, at, deltas.encode([Int.max_value()]))
    else => {}
  }

  if version > 1 and is_checksum_right { bytes = packed.with_crc(bytes) }
  with_sizes(any_sizes(), () => {
    write_file("show.cue", bytes)
    expect run_command("unpack show.cue") == plain_unpack(bytes)
    style = sim.one_of(Style.all)
    expect run_command("unpack show.cue --timecode {style}") == plain_unpack(bytes, style)
  })
}

// Runs the scene on a table that's held whole, and on one that's read in pieces.
fn with_short_and_long_tables(scene: fn()) {
  with_sizes(each(Sizes {}, Sizes { held_table: 0, table_piece: 2, listing_block: 16 }), scene)
}

fn unpack_bytes(bytes: [u8]) -> CommandResult {
  write_file("show.cue", bytes)
  run_command("unpack show.cue")
}

const three_cues = "# 3 cues at 100 Hz\n# tick\tmicroseconds\n0\t0\n65\t650000\n175\t1750000\n"

fn refusal(message: Str) -> CommandResult {
  CommandResult { exit_code: 1, stderr: "cuepack: {message}\n" }
}

test "a version 2 table is listed only if its checksum is right" with scenarios {
  with_short_and_long_tables(() => {
    expect unpack_bytes(concat(["CUE", [2, 100, 3, 0], "AncaDz"]))
      == CommandResult { stdout: three_cues }

    wrong = refusal("the checksum doesn't match, so the table is damaged or cut short")
    expect unpack_bytes(concat(["CUE", [2, 100, 3, 0], "@ncaDz"])) == wrong
    expect unpack_bytes(concat(["CUE", [2, 36, 3, 0], "AncaDz"])) == wrong
    expect unpack_bytes(concat(["CUE", [2, 100, 3, 0], "An"]))
      == refusal("the table is cut short, and has no room for its checksum")
    expect unpack_bytes(concat(["CUE", [1, 100, 3, 0], "AncaDz"]))
      == refusal("the header's count of cues is 3, but the table has 7")
  })
}

test "a version 3 header is read with each number as wide as it can be" with scenarios {
  with_short_and_long_tables(() => {
    padding = concat([List.filled(8, u8(0x80)), [0]])
    bytes = concat(["CUE", [3, 0x80 + 25], padding, [0x81], padding, [0x82], padding, [5]])
    expect unpack_bytes(packed.with_crc(bytes))
      == CommandResult { stdout: "# 1 cue at 25/2 Hz\n# tick\tmicroseconds\n5\t400000\n" }
  })
}

test "a version 1 table is listed with a warning" with scenarios {
  with_short_and_long_tables(() => {
    expect unpack_bytes(concat(["CUE", [1, 100, 3, 0], "An"]))
      == CommandResult { stdout: three_cues, stderr: warning }
    expect unpack_bytes(concat(["CUE", [1, 100, 0]]))
      == CommandResult { stdout: "# 0 cues at 100 Hz\n# tick\tmicroseconds\n", stderr: warning }
  })
}

test "no cue is printed from a table with a flipped bit, a cut or an added byte" with scenarios {
  with_short_and_long_tables(() => {
    (table, header_size) = each((packed_show.list(), 6), (version_3_show.list(), 10))
    at = each(0..table.size)
    var changed = List<List<u8>>()
    changed.push(table[..at].list())
    changed.push(concat([table[..at + 1], [0], table[at + 1..]]))

    // Flipping the lowest two bits, singly or together, turns one version into another.
    for bits in [1, 2, 3, 4, 8, 16, 32, 64, 128] {
      var bytes = table.list()
      bytes[at] ^= u8(bits)
      changed.push(bytes)
    }

    for bytes in changed {
      result = unpack_bytes(bytes)
      expect result.exit_code == 1 and result.stdout == ""
      if at >= header_size { expect result.stderr.contains("checksum") }
    }
  })
}

// Packs show.txt line by line, as the first version of the command did. The delay is added to each
// time, as a crew would by hand.
fn plain_pack(rate: Rate, delay: Micros) -> u8 {
  var cues = CueList.new(), line_number = 0
  io.reader("show.txt").each_line(line => {
    line_number += 1
    cues.add_line(line)
  }) catch Mistake(mistake) {
    return io.report(1, "cuepack: line {line_number}: {mistake.message}")
  }

  if cues.times.is_empty() { return io.report(1, "cuepack: {no_cues}") }

  var due_times = List<Micros>()
  for time in cues.times {
    due_times.push(time.checked_add(delay) else return io.report(1, "cuepack: {too_late}"))
  }

  io.save("show.cue", packed.pack(due_times, rate))
  0
}

fn any_good_list(count: Size) -> List<u8> {
  var text = List<u8>()
  if Sim.below(4) == 0 { text.extend([0xef, 0xbb, 0xbf]) }
  for time in any_times(count) {
    text.extend(
      "{time}{sim.one_of(["\n", "\n", "\r\n", "  # wait for the band\n", "\n\n# Act 2\n"])}"
    )
  }

  text
}

fn any_cue_list(count: Size) -> List<u8> {
  var text = any_good_list(count)
  at = Sim.below(text.size + 1)
  match Sim.below(8) {
    0 => text.truncate(at)
    1 => text.insert(at, sim.one_of<u8>(['\r', '\n', '0', 'x']))
    2 => text.replace_range(at, at, [0xef, 0xbb, 0xbf])
    3 => text.pop()
    else => {}
  }

  text
}

// The command's result, and the table that it leaves.
fn outcome_of(
  program: concurrent fn() -> u8,
  text: [u8],
  options: Str,
) -> (CommandResult, List<u8>?) {
  var outcome: (CommandResult, List<u8>?) = (CommandResult {}, none)
  scenarios.run(program, autostart: false, files: [("show.txt", text), ("show.cue", "old")], () => {
    outcome = (run_command("pack show.txt {options} -o show.cue"), read_file_bytes("show.cue"))
  })

  outcome
}

test "pack agrees with the plain version, on right and wrong lists" (count: u8) with scenarios {
  (text, rate, sizes) = (any_cue_list(count), any_rate(), any_sizes())
  expect outcome_of(() => main_with(sizes), text, "-r {rate}")
    == outcome_of(() => plain_pack(rate, 0) catch _ { 2 }, text, "-r {rate}")
}

test "zeros in place of any part of a list are refused, at the line where they start" (count: u8)
    with scenarios {
  var text = any_good_list(1 + Int(count))
  from = Sim.below(text.size)
  text[from..=from + Sim.below(min(sim.one_of([1, 40, 4096]), text.size - from))].fill(0)
  (sizes, line) = (any_sizes(), 1 + text[..from].count(byte => byte == '\n'))

  (result, table) = outcome_of(() => main_with(sizes), text, "-r 100")
  expect result.exit_code == 1 and table == "old".bytes
  expect result.stderr.starts_with("cuepack: line {line}: ") and result.stderr.contains("NUL")
}

test "pack agrees with the plain version on delayed lists" (count: u8) with scenarios {
  (times, rate, sizes) = (any_times(count), any_rate(), any_sizes())

  // The second kind makes some cue due at the latest time, so that any after it are too late.
  delay = Micros(sim.one_of([
    Sim.below(10.pow(Sim.below(19))),
    Int.max_value() - (times.get(Sim.below(2 * times.size + 1)) else times.last() else 0),
  ]))

  (text, options) = (list_of(times), "-r {rate} --delay {delay}")
  expect outcome_of(() => main_with(sizes), text, options)
    == outcome_of(() => plain_pack(rate, delay) catch _ { 2 }, text, options)
}

test "no list without cues is packed, whatever its length, its delay or the output" (count: u8)
    with scenarios {
  lines = List.filled_by(count % 64, _ => sim.one_of(["\n", " \t\r\n", "# 1500\n", "  # go\r\n"]))
  text = sim.one_of(["", "\u{feff}"]) + lines.join("") + sim.one_of(["", " ", "# 7"])
  delay = sim.one_of([0, 2_000_000, Int.max_value()])
  command = "pack show.txt -r {any_rate()} --delay {delay} -o"
  with_sizes(any_sizes(), () => {
    write_file("show.txt", text)
    write_file("old.cue", "old")
    for output in ["old.cue", "no/such.cue", "/dev/stdout"] {
      expect run_command("{command} {output}") == refusal("{no_cues}")
    }

    // A mistake is reported instead.
    write_file("show.txt", "{text}\ngo")
    expect run_command("{command} old.cue")
      == refusal("line {lines.size + 2}: {Mistake.not_a_time.message}")
    expect read_file("old.cue") == "old"
  })
}

test "a delay hides no mistake, and is added once if a list opens with comments" (count: u8)
    with scenarios {
  text = concat(["# pre-show\n".repeat(Sim.below(4)), any_cue_list(count)])
  (rate, sizes, delay) = (any_rate(), any_sizes(), Micros(Sim.below(4_000_000_000)))
  options = "-r {rate} --delay {delay}"
  expect outcome_of(() => main_with(sizes), text, options)
    == outcome_of(() => plain_pack(rate, delay) catch _ { 2 }, text, options)
}

pub fn with_tiny_sections(scene: fn()) {
  with_sizes(Sizes { list_section: 8 }, () => {
    write_file("show.txt", show)
    write_file("old.cue", "old")
    scene()
  })
}

test "the header has the right size, however bad the guess at the count" with scenarios {
  with_sizes(Sizes { list_section: 64 }, () => {
    comments = "# no cues here\n".repeat(40)
    (text, count) =
      each(("{"5\n".repeat(128)}{comments}", 128), ("{comments}{"5\n".repeat(127)}{comments}", 127))

    rate = each(Rate.whole(100), rates.video_30)
    write_file("show.txt", text)
    expect run_command("pack show.txt -r {rate} -o show.cue") == CommandResult {}
    expect read_file_bytes("show.cue") == packed.pack(List<Micros>.filled(count, 5), rate)
  })
}

test "a long list's mistake is reported, and nothing written, whatever the output" with scenarios {
  with_tiny_sections(() => {
    write_file("show.txt", "{show}\n10\n")
    output = each("old.cue", "no/such.cue", "/dev/stdout")
    expect run_command("pack show.txt -r 100 -o {output}")
      == refusal("line 5: this cue starts before the one above it")

    expect read_file("old.cue") == "old"
  })
}

// Lines of one width, so that a mix of two lists would pass for a list.
pub fn list_of(times: [Micros]) -> Text { times.map(time => "{time}\n").join("") }

test "a byte order mark is skipped at the start of a list, and nowhere else" with scenarios {
  with_sizes(Sizes { list_section: each(1, 2, 3, 4, 8, 1000) }, () => {
    mark: List<u8> = [0xef, 0xbb, 0xbf]
    write_file("show.txt", mark + "5000\n".bytes)
    expect run_command("pack show.txt -r 1000 -o show.cue") == CommandResult {}
    expect read_file_bytes("show.cue") == packed.pack([5000], Rate.whole(1000))

    write_file("show.txt", concat([mark, "5000\n", mark, "6000\n"]))
    expect run_command("pack show.txt -r 1000 -o show.cue")
      == refusal("line 2: {Mistake.not_a_time.message}")
  })
}
