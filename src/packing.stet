// Reads a cue list, and saves its packed table.
import io
import ./packed
import ./section { Progress, Section }
import ./ticks { Rate }

const byte_order_mark: [u8; 3] = [0xef, 0xbb, 0xbf]

pub fn pack(input: Path, rate: Rate, output: Path) {
  section = read_section(io.reader(input), rate)
  var progress = Progress.new()
  first_delta = progress.join(section)
  io.save_or_print(output, add => {
    add(packed.header_bytes(rate, progress.count))
    add(first_delta)
    add(section.deltas)
  })
}

// Packs each piece of the input as it arrives, while it's still in the cache.
fn read_section(take reader: io.Reader, rate: Rate) -> Section {
  var section = Section.new(rate), searched = 0
  while section.mistake is none {
    is_at_end = reader.fill(searched + 1) <= searched
    text = reader.buffered()
    size = if is_at_end {
      text.size
    } else {
      text[searched..].find_last('\n').map(at => searched + at + 1) else 0
    }

    lines = text[..size]
    section.add(
      if reader.position() == 0 { lines.strip_prefix(byte_order_mark) else lines } else { lines }
    )
    if is_at_end { break }
    searched = text.size - size
    reader.skip(size)
  }

  section
}
