// Reads a cue list, and saves its packed table. A long file's sections are packed on all cores.
must not panic

import file_changes
import io
import ./list_file { ListFile, cues_in }
import ./long_list { LongList }
import ./output { Draft, Dropped, Held, Output }
import ./packed
import ./section { BadLine, Progress, Section }
import ./ticks { Rate, ticks_at }

// Whether the list has no mistake, and the table has each of its cues at the nearest tick.
pub spec fn is_table_for(table: [u8], contents: [u8], rate: Rate) -> Bool {
  found = cues_in(contents)
  found.mistake is none and table == packed.encoding(rate, ticks_at(found.times, rate))
}

pub fn pack(input: Path, rate: Rate, output: Path, section_size: Size) {
  require section_size > 0
  claim never uses files except [files.read, save, save_with_guess]

  // Whichever way it's saved, the table is the right one for what was read.
  claim before save(path, table_rate, count, first_deltas, other_deltas) {
    table = packed.header_encoding(table_rate, count) + first_deltas + other_deltas
    path == output and every contents: List<u8> {
      if io.holds(input.display(), contents) { is_table_for(table, contents, rate) }
    }
  }

  claim every fill_draft returned draft {
    every contents: List<u8> {
      if io.holds(input.display(), contents) { is_table_for(draft.written(), contents, rate) }
    }
  }

  claim if succeeds {
    save returned _ or save_with_guess(output: output) returned _
  }

  if io.stat(input)?.kind != some(:file) {
    return save_section(output, list_file.read_stream(input, rate))
  }

  file = ListFile.open(input)
  if file.size <= section_size { return save_section(output, file.only_section(rate)) }
  list = LongList { file, rate, section_size }
  if can_be_drafted(output) { return save_while_packing(list, output) }
  (count, held) = list.pack(Held {})
  save(output, rate, count, [], held.bytes)
}

// Saves a list that was read as one section.
fn save_section(output: Path, section: Section) {
  var progress = Progress.new(section.rate)
  first_delta = progress.join(section)
  save(output, section.rate, progress.count, first_delta, section.deltas)
}

fn save(output: Path, rate: Rate, count: Size, first_deltas: [u8], other_deltas: [u8]) {
  io.save_or_print(output, add => {
    add(packed.header_bytes(rate, count))
    add(first_deltas)
    add(other_deltas)
  })
}

// A plain file is saved by way of a draft, which is dropped if there's a mistake. A pipe can't be,
// and a link may lead to one, so their table is held until it's whole.
fn can_be_drafted(output: Path) -> Bool {
  stat = io.stat_no_follow(output) catch _ { return false }
  if stat is some(found) { found.kind is :file } else { true }
}

// The header comes first, but its size depends on the number of cues. So that's guessed, and the
// list is packed again if the guess leaves the wrong amount of room.
fn save_while_packing(list: LongList, output: Path) {
  var guess = list.estimate_count()
  loop {
    return save_with_guess(list, output, guess) catch e {
      match e {
        WrongGuess(wrong) => {
          guess = wrong.count
          continue
        }
        BadLine(bad_line) => fail bad_line
        io.Error(error) => {
          // A mistake in the list is reported ahead of any trouble with the output.
          _ = list.pack(Dropped {})
          fail error
        }
      }
    }
  }
}

data WrongGuess { count: Size }

fn save_with_guess(list: LongList, output: Path, guess: Size) {
  claim if succeeds { fill_draft returned _ }
  claim before file_changes.save_by_writer(path) { path == output }

  file_changes.save_by_writer(output, (edit writer) => {
    writer = fill_draft(list, Draft.new(writer.take()), guess).into_writer()
  })
}

fn fill_draft(list: LongList, take empty: Draft, guess: Size) -> Draft {
  proved require empty.written().size == 0
  claim every contents: List<u8> {
    if succeeds and list.file.holds(contents) {
      is_table_for(result.written(), contents, list.rate)
    }
  }

  var draft = empty
  guessed_header = packed.header_bytes(list.rate, guess)
  draft.add(guessed_header)
  (count, filled) = list.pack(draft)
  draft = filled
  header = packed.header_bytes(list.rate, count)
  if header.size != guessed_header.size { fail WrongGuess { count } }
  draft.overwrite_start(header)
  draft
}
