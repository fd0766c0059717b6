// Saves a long list's table while it's being packed, so that the table is never held in memory.
must not panic

import file_changes
import io
import ./end_to_end { is_table_for }
import ./long_list { LongList }
import ./output { Draft, Dropped }
import ./packed

// A plain file is saved by way of a draft, which is dropped if there's a mistake. A pipe can't be,
// and a link may lead to one, so their table is held until it's whole.
pub fn can_save(output: Path) -> Bool {
  stat = io.stat_no_follow(output) catch _ { return false }
  if stat is some(found) { found.kind is :file } else { true }
}

pub fn save(output: Path, list: LongList) {
  guess = list.estimate_count()
  write_until_header_fits(output, list, guess) catch io.Error(error) {
    // A fault in the list is reported ahead of any trouble with the output.
    _ = list.pack(Dropped {})
    fail error
  }
}

// The header comes first, but its size depends on the number of cues. So that's guessed, and the
// list is packed again if the guess leaves the wrong amount of room.
fn write_until_header_fits(output: Path, list: LongList, first_guess: Size) {
  var guess = first_guess
  loop {
    return write_draft(output, list, guess) catch WrongGuess(wrong) {
      guess = wrong.count
      continue
    }
  }
}

data WrongGuess { count: Size }

fn write_draft(output: Path, list: LongList, guess: Size) {
  claim never uses files except [files.read, file_changes.save_by_writer, fill_draft]
  claim before file_changes.save_by_writer(path) { path == output }

  // The save goes through only if the draft was filled, and a save that fails is never hidden.
  claim not (file_changes.save_by_writer returned _) or fill_draft returned _
  claim if succeeds {
    file_changes.save_by_writer returned _ and fill_draft returned _
  }

  file_changes.save_by_writer(output, (edit writer) => {
    writer = fill_draft(list, Draft.new(writer.take()), guess).into_writer()
  })
}

fn fill_draft(list: LongList, take empty: Draft, guess: Size) -> Draft {
  proved require empty.written().size == 0
  claim every contents: List<u8> {
    if succeeds and list.file.holds(contents) {
      is_table_for(result.written(), contents, list.timing)
    }
  }

  var draft = empty
  guessed_header = packed.header_bytes(list.timing.rate, guess)
  draft.add(guessed_header)
  (count, filled) = list.pack(draft)
  draft = filled
  header = packed.header_bytes(list.timing.rate, count)
  if header.size != guessed_header.size { fail WrongGuess { count } }
  draft.overwrite_start(guessed_header, header)
  draft.add(draft.checksum.le_bytes())
  draft
}
