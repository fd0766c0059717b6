// Saves a table after packing all of it in memory. This suits any list and any output.
must not panic

import crc
import io
import ./cue_list
import ./list_file { cues_in, cut_at, has_no_cues, is_section }
import ./long_list { LongList }
import ./output { Held }
import ./packed
import ./rates { Rate }
import ./section { BadLine, NoCues, Progress, Section, TooLate }
import ./ticks { is_any_too_late }

// Saves a list that was read as one section.
pub fn save_section(output: Path, section: Section) {
  claim every contents: List<u8> {
    if is_section(section, contents, 0, Size.largest()) {
      (not (fails BadLine) or cues_in(contents).mistake is not none)
        and (not (fails TooLate) or is_any_too_late(cues_in(contents).times, section.timing))
        and (not (fails NoCues) or has_no_cues(contents))
    }
  } by {
    rest = contents[cut_at(contents, 0) + section.text.size..]
    cue_list.readings_join(section.text, rest, 0)
  }

  var progress = Progress.new(section.timing)
  first_delta = progress.join(section)
  save_deltas(output, section.timing.rate, progress.final_count(), first_delta, section.deltas)
}

pub fn save_long_list(output: Path, list: LongList) {
  (count, held) = list.pack(Held {})
  save_deltas(output, list.timing.rate, count, [], held.bytes)
}

fn save_deltas(output: Path, rate: Rate, count: Size, first_deltas: [u8], other_deltas: [u8]) {
  header = packed.header_bytes(rate, count)
  checksum = crc.crc32(crc.crc32(crc.crc32(0, header), first_deltas), other_deltas)
  write_table(output, header, first_deltas, other_deltas, checksum.le_bytes())
}

fn write_table(output: Path, header: [u8], first_deltas: [u8], other_deltas: [u8], checksum: [u8]) {
  claim never uses files except [io.save_or_print]
  claim before io.save_or_print(path, _) { path == some(output) }
  claim if succeeds {
    any io.save_or_print(path, _) returned _ { path == some(output) }
  }

  io.save_or_print(output, add => {
    add(header)
    add(first_deltas)
    add(other_deltas)
    add(checksum)
  })
}
