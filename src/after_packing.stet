// Saves a table after packing all of it in memory. This suits any list and any output.
must not panic

import crc
import io
import ./cue_list { cues_in }
import ./list_file { is_section, section_start }
import ./long_list { LongList }
import ./output { Held }
import ./packed
import ./rates { Rate }
import ./refusal { Refusal }
import ./section { Progress, Section }

// Saves a list that was read as one section.
pub fn save_section(output: Path, section: Section) {
  claim every contents: List<u8> {
    if fails Refusal(refusal) and is_section(section, contents, 0, Size.largest()) {
      refusal.has_cause(cues_in(contents), section.timing)
    }
  } by {
    rest = contents[section_start(contents, 0) + section.text.size..]
    cue_list.readings_join(section.text, rest, 0)
  }

  var progress = Progress.new(section.timing)
  first_delta = progress.join(section)
  progress.refuse_if_no_cues()
  save_deltas(output, section.timing.rate, progress.count, first_delta, section.deltas)
}

pub fn save_long_list(output: Path, list: LongList) {
  (count, held) = list.pack(Held {})
  save_deltas(output, list.timing.rate, count, [], held.bytes)
}

fn save_deltas(output: Path, rate: Rate, count: Size, first_deltas: [u8], other_deltas: [u8]) {
  header = packed.header_bytes(rate, count)
  checksum = crc.crc32(crc.crc32(crc.crc32(0, header), first_deltas), other_deltas)
  write_table(output, header, first_deltas, other_deltas, checksum.le_bytes())
}

fn write_table(output: Path, header: [u8], first_deltas: [u8], other_deltas: [u8], checksum: [u8]) {
  claim never uses files except [io.save_or_print]
  claim before io.save_or_print(path, _) { path == some(output) }
  claim if succeeds {
    any io.save_or_print(path, _) returned _ { path == some(output) }
  }

  io.save_or_print(output, add => {
    add(header)
    add(first_deltas)
    add(other_deltas)
    add(checksum)
  })
}
