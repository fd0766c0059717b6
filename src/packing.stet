// Reads a cue list, and saves its packed table. A long file's sections are packed on all cores.
must not panic

import crc
import file_changes
import io
import ./cue_list
import ./list_file { ListFile, cues_in, cut_at, has_no_cues, is_section }
import ./long_list { LongList }
import ./output { Draft, Dropped, Held, Output }
import ./packed
import ./rates { Rate }
import ./section { BadLine, NoCues, Progress, Section, TooLate }
import ./ticks { Timing, is_any_too_late, is_within_half_a_tick, ticks_at }

// Whether the list has a cue, no mistake and no cue that's too late, and the table has each of its
// cues at the tick that's nearest to when it's due.
pub spec fn is_table_for(table: [u8], contents: [u8], timing: Timing) -> Bool {
  found = cues_in(contents)
  found.mistake is none
    and found.times.size > 0
    and not is_any_too_late(found.times, timing)
    and table == packed.encoding(timing.rate, ticks_at(found.times, timing))
}

// From end to end: `pack` saves such a table, and `unpack` prints its `ticks_of`. No cue is lost,
// added, reordered or moved by more than half a tick, and neither a part of the table nor one with
// a changed byte passes for a show. Nor is the show ever empty.
pub proof fn every_cue_plays_on_time(contents: List<u8>, timing: Timing, table: [u8]) {
  require contents.size <= Size.largest(), is_table_for(table, contents, timing)

  spec times = cues_in(contents).times
  claim packed.header_of(table)?.rate == some(timing.rate)
  claim packed.ticks_of(table) is some(ticks)
    and 0 < ticks.size == times.size
    and every i, tick in ticks {
      is_within_half_a_tick(tick, times[i] + timing.delay, timing.rate)
    }

  claim every size in 0..table.size { packed.ticks_of(table[..size]) is none } by {
    packed.cut_table_is_refused(table[..size], table[size..])
  }

  claim every at in 0..table.size {
    every byte: u8 {
      if byte != table[at] { packed.ticks_of(table.with_item_at(at, byte)) is none }
    }
  } by {
    if byte != table[at] { packed.changed_table_is_refused(table, at, byte) }
  }

  packed.table_reads_back(timing.rate, ticks_at(times, timing))
}

// A crash or a bad copy can put zeros in place of any part of a list. What's left is never a show.
pub proof fn zeros_never_pass_for_a_show(contents: List<u8>, timing: Timing, table: [u8]) {
  require contents.has(0)
  claim not is_table_for(table, contents, timing)

  cue_list.nul_is_never_skipped(contents[cut_at(contents, 0)..], 0)
}

pub fn pack(input: Path, timing: Timing, output: Path, section_size: Size) {
  require section_size > 0
  claim never uses files except [files.read, save_parts, save_with_guess]

  // Whichever way it's saved, the table is the right one for what was read.
  claim before save_parts(path, header, first_deltas, other_deltas, checksum) {
    table = header + first_deltas + other_deltas + checksum
    path == output and every contents: List<u8> {
      if io.holds(input.display(), contents) { is_table_for(table, contents, timing) }
    }
  }

  claim every fill_draft returned draft {
    every contents: List<u8> {
      if io.holds(input.display(), contents) { is_table_for(draft.written(), contents, timing) }
    }
  }

  // A list that's read as one section is only refused for a mistake that it has, for a cue that
  // really is too late, or if it really has no cues.
  claim every contents: List<u8> {
    if fails BadLine and LongList.pack never called and io.holds(input.display(), contents) {
      cues_in(contents).mistake is not none
    }
  }

  claim every contents: List<u8> {
    if fails TooLate and LongList.pack never called and io.holds(input.display(), contents) {
      is_any_too_late(cues_in(contents).times, timing)
    }
  }

  claim every contents: List<u8> {
    if fails NoCues and LongList.pack never called and io.holds(input.display(), contents) {
      has_no_cues(contents)
    }
  }

  claim if succeeds {
    save_parts returned _ or save_with_guess(output: output) returned _
  }

  if io.stat(input)?.kind != some(:file) {
    return save_section(output, list_file.read_stream(input, timing))
  }

  file = ListFile.open(input)
  if file.size <= section_size { return save_section(output, file.only_section(timing)) }
  list = LongList { file, timing, section_size }
  if can_be_drafted(output) { return save_while_packing(list, output) }
  (count, held) = list.pack(Held {})
  save(output, timing.rate, count, [], held.bytes)
}

// Saves a list that was read as one section.
fn save_section(output: Path, section: Section) {
  claim every contents: List<u8> {
    if is_section(section, contents, 0, Size.largest()) {
      (not (fails BadLine) or cues_in(contents).mistake is not none)
        and (not (fails TooLate) or is_any_too_late(cues_in(contents).times, section.timing))
        and (not (fails NoCues) or has_no_cues(contents))
    }
  } by {
    rest = contents[cut_at(contents, 0) + section.text.size..]
    cue_list.readings_join(section.text, rest, 0)
  }

  var progress = Progress.new(section.timing)
  first_delta = progress.join(section)
  save(output, section.timing.rate, progress.final_count(), first_delta, section.deltas)
}

fn save(output: Path, rate: Rate, count: Size, first_deltas: [u8], other_deltas: [u8]) {
  header = packed.header_bytes(rate, count)
  checksum = crc.crc32(crc.crc32(crc.crc32(0, header), first_deltas), other_deltas)
  save_parts(output, header, first_deltas, other_deltas, checksum.le_bytes())
}

fn save_parts(output: Path, header: [u8], first_deltas: [u8], other_deltas: [u8], checksum: [u8]) {
  claim never uses files except [io.save_or_print]
  claim before io.save_or_print(path, _) { path == some(output) }
  claim if succeeds {
    any io.save_or_print(path, _) returned _ { path == some(output) }
  }

  io.save_or_print(output, add => {
    add(header)
    add(first_deltas)
    add(other_deltas)
    add(checksum)
  })
}

// A plain file is saved by way of a draft, which is dropped if there's a mistake. A pipe can't be,
// and a link may lead to one, so their table is held until it's whole.
fn can_be_drafted(output: Path) -> Bool {
  stat = io.stat_no_follow(output) catch _ { return false }
  if stat is some(found) { found.kind is :file } else { true }
}

// The header comes first, but its size depends on the number of cues. So that's guessed, and the
// list is packed again if the guess leaves the wrong amount of room.
fn save_while_packing(list: LongList, output: Path) {
  var guess = list.estimate_count()
  loop {
    return save_with_guess(list, output, guess) catch e {
      match e {
        WrongGuess(wrong) => {
          guess = wrong.count
          continue
        }
        BadLine(bad_line) => fail bad_line
        TooLate(too_late) => fail too_late
        NoCues(no_cues) => fail no_cues
        io.Error(error) => {
          // A mistake in the list is reported ahead of any trouble with the output.
          _ = list.pack(Dropped {})
          fail error
        }
      }
    }
  }
}

data WrongGuess { count: Size }

fn save_with_guess(list: LongList, output: Path, guess: Size) {
  claim never uses files except [files.read, file_changes.save_by_writer, fill_draft]
  claim before file_changes.save_by_writer(path) { path == output }

  // The save goes through only if the draft was filled, and a save that fails is never hidden.
  claim not (file_changes.save_by_writer returned _) or fill_draft returned _
  claim if succeeds {
    file_changes.save_by_writer returned _ and fill_draft returned _
  }

  file_changes.save_by_writer(output, (edit writer) => {
    writer = fill_draft(list, Draft.new(writer.take()), guess).into_writer()
  })
}

fn fill_draft(list: LongList, take empty: Draft, guess: Size) -> Draft {
  proved require empty.written().size == 0
  claim every contents: List<u8> {
    if succeeds and list.file.holds(contents) {
      is_table_for(result.written(), contents, list.timing)
    }
  }

  var draft = empty
  guessed_header = packed.header_bytes(list.timing.rate, guess)
  draft.add(guessed_header)
  (count, filled) = list.pack(draft)
  draft = filled
  header = packed.header_bytes(list.timing.rate, count)
  if header.size != guessed_header.size { fail WrongGuess { count } }
  draft.overwrite_start(guessed_header, header)
  draft.add(draft.checksum.le_bytes())
  draft
}
