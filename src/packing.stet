// Chooses how to read a cue list, and which of the two ways to save its table.
must not panic

import io
import ./after_packing
import ./cue_list { cues_in }
import ./end_to_end { is_table_for }
import ./list_file { ListFile }
import ./long_list { LongList }
import ./refusal { Refusal }
import ./ticks { Timing }
import ./while_packing

pub fn pack(input: Path, timing: Timing, output: Path, section_size: Size) {
  require section_size > 0
  claim never uses files except [files.read, after_packing.write_table, while_packing.write_draft]

  // Whichever way it's saved, the table is the right one for what was read.
  claim before after_packing.write_table(path, header, first_deltas, other_deltas, checksum) {
    table = header + first_deltas + other_deltas + checksum
    path == output and every contents: List<u8> {
      if io.holds(input.display(), contents) { is_table_for(table, contents, timing) }
    }
  }

  claim every while_packing.fill_draft returned draft {
    every contents: List<u8> {
      if io.holds(input.display(), contents) { is_table_for(draft.written(), contents, timing) }
    }
  }

  // A list that's read as one section is only refused for a fault that it has.
  claim every contents: List<u8> {
    if fails Refusal(refusal)
        and LongList.pack never called
        and io.holds(input.display(), contents) {
      refusal.has_cause(cues_in(contents), timing)
    }
  }

  claim if succeeds {
    after_packing.write_table returned _ or while_packing.write_draft(output: output) returned _
  }

  if io.stat(input)?.kind != some(:file) {
    return after_packing.save_section(output, list_file.read_stream(input, timing))
  }

  file = ListFile.open(input)
  if file.size <= section_size {
    return after_packing.save_section(output, file.only_section(timing))
  }

  list = LongList { file, timing, section_size }
  if while_packing.can_save(output) { return while_packing.save(output, list) }
  after_packing.save_long_list(output, list)
}
