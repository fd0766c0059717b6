// What `unpack` lists, and what it refuses.
import sim
import server/scenarios { CommandResult, run_command, write_file }
import ../deltas
import ../main {
  Sizes, any_rate, any_sizes, any_times, packed_show, plain_unpack, refusal, timecode_listing,
  unsuited, warning, with_sizes, with_tool,
}

import ../packed
import ../plain_table
import ../rates { Rate }
import ../timecodes { Style }

const version_3_show: [u8; 17] = [
  'C', 'U', 'E', 3, 0xb0, 0xea, 0x01, 3, 0xe9, 0x07, 0, 0x2d, 0xe1, 0x6d, 0x0d, 0x60, 0xd2,
]

const version_1_show: [u8; 11] = ['C', 'U', 'E', 1, 100, 3, 0, 150, 255, 0xee, 0x05]

const three_cues = "# 3 cues at 100 Hz\n# tick\tmicroseconds\n0\t0\n65\t650000\n175\t1750000\n"

const video_show = "0\n50049\n50050\n60026633\n60060000\n600000000\n3600000000\n"

// Runs the scene on a table that's held whole, and on one that's read in pieces.
fn with_short_and_long_tables(scene: fn()) {
  with_sizes(each(Sizes {}, Sizes { held_table: 0, table_piece: 2, listing_block: 16 }), scene)
}

fn unpack_bytes(bytes: [u8]) -> CommandResult {
  write_file("show.cue", bytes)
  run_command("unpack show.cue")
}

// Listings

test "unpack prints each tick and its time" with scenarios {
  with_tool(() => {
    write_file("show.cue", packed_show)
    expect run_command("unpack show.cue") == CommandResult {
      stdout: "# 3 cues at 100 Hz\n# tick\tmicroseconds\n0\t0\n150\t1500000\n900\t9000000\n",
    }
  })
}

test "unpack lists a table that has no cues" with scenarios {
  with_tool(() => {
    expect unpack_bytes(concat(["CUE", [2, 100, 0, 0x18, 0x4b, 0x22, 0x66]]))
      == CommandResult { stdout: "# 0 cues at 100 Hz\n# tick\tmicroseconds\n" }
  })
}

test "a video rate is packed exactly, and listed with no warning" with scenarios {
  with_tool(() => {
    write_file("show.txt", video_show)
    expect run_command("pack show.txt --rate 29.97 --out show.cue") == CommandResult {}
    expect run_command("unpack show.cue") == CommandResult {
      stdout: """
        # 7 cues at 30000/1001 Hz
        # tick\tmicroseconds
        0\t0
        1\t33367
        2\t66733
        1799\t60026633
        1800\t60060000
        17982\t599999400
        107892\t3599996400

        """,
    }
  })
}

test "a version 3 header is read with each number as wide as it can be" with scenarios {
  with_short_and_long_tables(() => {
    padding = concat([List.filled(8, u8(0x80)), [0]])
    bytes = concat(["CUE", [3, 0x80 + 25], padding, [0x81], padding, [0x82], padding, [5]])
    expect unpack_bytes(packed.with_crc(bytes))
      == CommandResult { stdout: "# 1 cue at 25/2 Hz\n# tick\tmicroseconds\n5\t400000\n" }
  })
}

test "a version 1 table is listed with a warning" with scenarios {
  with_short_and_long_tables(() => {
    expect unpack_bytes(concat(["CUE", [1, 100, 3, 0], "An"]))
      == CommandResult { stdout: three_cues, stderr: warning }
    expect unpack_bytes(concat(["CUE", [1, 100, 0]]))
      == CommandResult { stdout: "# 0 cues at 100 Hz\n# tick\tmicroseconds\n", stderr: warning }
  })
}

// Timecodes

test "a video table is listed in either style of timecode" with scenarios {
  with_tool(() => {
    write_file("show.txt", video_show)
    expect run_command("pack show.txt --rate 29.97 --out show.cue") == CommandResult {}
    expect run_command("unpack show.cue --timecode drop") == timecode_listing("30000/1001", [
      "0\t0\t00:00:00;00",
      "1\t33367\t00:00:00;01",
      "2\t66733\t00:00:00;02",
      "1799\t60026633\t00:00:59;29",
      "1800\t60060000\t00:01:00;02",
      "17982\t599999400\t00:10:00;00",
      "107892\t3599996400\t01:00:00;00",
    ])

    expect run_command("unpack show.cue --timecode non-drop") == timecode_listing("30000/1001", [
      "0\t0\t00:00:00:00",
      "1\t33367\t00:00:00:01",
      "2\t66733\t00:00:00:02",
      "1799\t60026633\t00:00:59:29",
      "1800\t60060000\t00:01:00:00",
      "17982\t599999400\t00:09:59:12",
      "107892\t3599996400\t00:59:56:12",
    ])
  })
}

test "a fraction that reduces to a video rate has its timecodes" with scenarios {
  with_tool(() => {
    write_file("show.txt", "60043317\n60060000\n599999400\n")
    expect run_command("pack show.txt --rate 120000/2002 --out show.cue") == CommandResult {}
    expect run_command("unpack show.cue --timecode drop") == timecode_listing("60000/1001", [
      "3599\t60043317\t00:00:59;59",
      "3600\t60060000\t00:01:00;04",
      "35964\t599999400\t00:10:00;00",
    ])
  })
}

test "a version 1 table is listed in timecode too, with its warning" with scenarios {
  with_tool(() => {
    write_file("old.cue", concat(["CUE", [1, 25, 1, 65]]))
    expect run_command("unpack old.cue --timecode non-drop") == CommandResult {
      stdout: "# 1 cue at 25 Hz\n# tick\tmicroseconds\ttimecode\n65\t2600000\t00:00:02:15\n",
      stderr: warning,
    }
  })
}

test "a whole rate is listed in non-drop timecode, and not in drop" with scenarios {
  with_tool(() => {
    write_file("show.txt", "19999\n20000\n90061480000\n")
    expect run_command("pack show.txt --rate 50/2 --out show.cue") == CommandResult {}
    expect run_command("unpack show.cue --timecode non-drop") == timecode_listing("25", [
      "0\t0\t00:00:00:00",
      "1\t40000\t00:00:00:01",
      "2251537\t90061480000\t25:01:01:12",
    ])

    expect run_command("unpack show.cue --timecode drop") == unsuited(:drop, "25")
  })
}

test "a style is refused even if there are no cues, but damage comes first" with scenarios {
  with_tool(() => {
    table = plain_table.write([], Rate.reduced(25, 2))
    write_file("show.cue", table)
    expect run_command("unpack show.cue --timecode non-drop") == unsuited(:non_drop, "25/2")
    write_file("show.cue", table + [0])
    expect run_command("unpack show.cue --timecode non-drop")
      == refusal("the checksum doesn't match, so the table is damaged or cut short")
  })
}

test "an unknown style exits with 2" with scenarios {
  with_tool(() => {
    write_file("show.cue", version_3_show)
    result =
      run_command("unpack show.cue --timecode {each("smpte", "nondrop", "non_drop", "DROP")}")
    expect result.exit_code == 2 and result.stdout == ""
  })
}

// Damage

test "unpack prints no cues from a damaged table" with scenarios {
  with_tool(() => {
    write_file("short.cue", version_1_show[..8])
    expect run_command("unpack short.cue")
      == refusal("the header's count of cues is 3, but the table has 2")

    expect run_command("unpack show.txt")
      == refusal("this isn't a packed cue table of version 1, 2 or 3")
  })
}

test "a version 2 table is listed only if its checksum is right" with scenarios {
  with_short_and_long_tables(() => {
    expect unpack_bytes(concat(["CUE", [2, 100, 3, 0], "AncaDz"]))
      == CommandResult { stdout: three_cues }

    wrong = refusal("the checksum doesn't match, so the table is damaged or cut short")
    expect unpack_bytes(concat(["CUE", [2, 100, 3, 0], "@ncaDz"])) == wrong
    expect unpack_bytes(concat(["CUE", [2, 36, 3, 0], "AncaDz"])) == wrong
    expect unpack_bytes(concat(["CUE", [2, 100, 3, 0], "An"]))
      == refusal("the table is cut short, and has no room for its checksum")
    expect unpack_bytes(concat(["CUE", [1, 100, 3, 0], "AncaDz"]))
      == refusal("the header's count of cues is 3, but the table has 7")
  })
}

test "no cue is printed from a table with a flipped bit, a cut or an added byte" with scenarios {
  with_short_and_long_tables(() => {
    (table, header_size) = each((packed_show.list(), 6), (version_3_show.list(), 10))
    at = each(0..table.size)
    var changed = List<List<u8>>()
    changed.push(table[..at].list())
    changed.push(concat([table[..at + 1], [0], table[at + 1..]]))

    // Flipping the lowest two bits, singly or together, turns one version into another.
    for bits in [1, 2, 3, 4, 8, 16, 32, 64, 128] {
      var bytes = table.list()
      bytes[at] ^= u8(bits)
      changed.push(bytes)
    }

    for bytes in changed {
      result = unpack_bytes(bytes)
      expect result.exit_code == 1 and result.stdout == ""
      if at >= header_size { expect result.stderr.contains("checksum") }
    }
  })
}

test "unpack agrees with the plain version, on whole and damaged tables" (count: u8)
    with scenarios {
  rate = any_rate()
  var bytes = plain_table.write(any_times(count % 64), rate)
  version = if rate.is_whole() { sim.one_of<u8>([1, 2]) } else { 3 }
  bytes.truncate(bytes.size - packed.checksum_size)
  bytes[3] = version

  // Damage that comes before the checksum is worked out has to be found by the other rules.
  is_checksum_right = Sim.below(3) > 0
  if version > 1 and not is_checksum_right { bytes = packed.with_crc(bytes) }
  at = Sim.below(bytes.size)
  match Sim.below(6) {
    0 => bytes.truncate(at)
    1 => bytes[at] = sim.one_of<u8>([0, 128, 255])
    2 => bytes.replace_range(at, at, List.filled(Sim.below(24), u8(255)))
    3 => bytes.replace_range(at, at, deltas.encode([Int.max_value()]))
    else => {}
  }

  if version > 1 and is_checksum_right { bytes = packed.with_crc(bytes) }
  with_sizes(any_sizes(), () => {
    write_file("show.cue", bytes)
    expect run_command("unpack show.cue") == plain_unpack(bytes)
    style = sim.one_of(Style.all)
    expect run_command("unpack show.cue --timecode {style}") == plain_unpack(bytes, style)
  })
}
