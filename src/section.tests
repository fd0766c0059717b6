import sim
import ./packed
import ./plain_table
import ./rates { Rate, WholeRate }

// Packs the lines in sections, and adds them to each in pieces, all of random sizes.
fn pack_in_sections(lines: [Text], rate: Rate) -> List<u8> {
  var progress = Progress.new(Timing { rate }), body = List<u8>()
  for section_lines in lines.chunks(1 + Sim.below(lines.size + 1)) {
    var section = Section.new(Timing { rate })
    for piece in section_lines.chunks(1 + Sim.below(section_lines.size)) {
      if section.mistake is none { section.add(piece.join("")) }
    }

    body.append(progress.join(section))
    body.extend(section.deltas)
  }

  packed.with_crc(packed.header_bytes(rate, progress.count) + body)
}

fn pack_plainly(lines: [Text], rate: Rate) -> List<u8> {
  var cues = CueList.new()
  for i, line in lines {
    cues.add_line(line.trim_suffix("\n")) catch mistake { fail Refusal.bad_line(i + 1, mistake) }
  }

  plain_table.write(cues.times, rate)
}

test "sections give the plain version's table, or its first mistake" (
  size: u8,
  whole: WholeRate,
  other: Rate,
) {
  rate = sim.one_of([Rate.whole(whole), other])
  var time = Sim.below(10.pow(Sim.below(19)))
  var lines = List.filled_by(size, _ => {
    time += Sim.below(sim.one_of([250_000, 250_000, 60_000_000]))
    sim.one_of(["{time}\n", "{time}\n", "{time}  # hold\n", "# a new night\n"])
  })

  for _ in 0..Sim.below(3) {
    lines.insert(Sim.below(lines.size + 1), sim.one_of(["7\n", "go\n"]))
  }

  bytes = pack_plainly(lines, rate) catch expected {
    _ = pack_in_sections(lines, rate) catch Refusal(found) {
      expect found == expected
      return
    }

    panic("a mistake was missed")
  }

  expect pack_in_sections(lines, rate) == bytes
}

test "a list of 2^56 lines is refused, and doesn't crash" {
  timing = Timing { rate: Rate.whole(100) }
  var section = Section.new(timing)
  section.add("# the last night\n5\n")
  var progress = Progress { timing, lines: Size.largest() - 2, is_seamless: proof_only(false) }

  expect progress.join(section) fails :bad_line(_, :too_many_lines)
}
