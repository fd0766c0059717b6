// Reads a cue list's file in sections, which are cut where lines start.
must not panic

import io
import ./cue_list
import ./section { Section }
import ./ticks { Timing }
import ./watched_file { WatchedFile }
import ./writers { has_writer }

const byte_order_mark: [u8; 3] = [0xef, 0xbb, 0xbf]

// A cue list in a regular file. It's watched, so that a change isn't reported as a mistake, and all
// the sections come from one list.
pub type ListFile { watched: WatchedFile, pub readonly size: Size }

// A program has the list open for writing, so it may not be finished.
pub data BeingWritten {}

// Whether every read of the file so far has agreed with these contents.
pub spec fn ListFile.holds(self, contents: [u8]) -> Bool {
  contents.size == @size and io.holds(@watched.file.name, contents)
}

// Where the first line that starts at `at` or later does, or the file's end if there's none.
spec fn line_start(contents: [u8], at: Int) -> Int {
  opaque

  claim at.clamp(0, contents.size) <= result <= contents.size and (at > 0 or result == 0)
  claim result == 0 or result == contents.size or contents[result - 1] == '\n'
  claim every p in max(at - 1, 0)..result - 1 { contents[p] != '\n' }

  if at <= 0 { return 0 }
  from = min(at - 1, contents.size)
  min(from + contents[from..].find_or_end('\n') + 1, contents.size)
}

// Where one section ends and the next begins. The first begins after any byte order mark.
pub spec fn section_start(contents: [u8], at: Int) -> Int {
  claim 0 <= result <= contents.size

  max(line_start(contents, at), cue_list.text_start(contents))
}

// Whether the section has the lines that start in start..end, or else stopped after a mistake.
pub spec fn is_section(section: Section, contents: [u8], start: Int, end: Int) -> Bool {
  from = section_start(contents, start)
  to = from + section.text.size
  to <= contents.size
    and section.text == contents[from..to]
    and (to == contents.size or section.text.size == 0 or contents[to - 1] == '\n')
    and (section.mistake is not none or to == section_start(contents, end))
}

pub fn ListFile.open(path: Path) -> ListFile {
  claim if succeeds { result.watched.file.name == path.display() }
  claim every contents: List<u8> {
    if succeeds and io.holds(path.display(), contents) { result.holds(contents) }
  }

  watched = WatchedFile.open(path)

  // This has to come second, since watching only shows the writes that begin later.
  if has_writer(path) { fail BeingWritten {} }
  ListFile { size: watched.file.size(), watched }
}

// This doesn't go by the file's size, which is 0 for some that the system makes as they're read.
pub fn ListFile.only_section(self, timing: Timing) -> Section {
  claim never uses files except [files.read]
  claim if succeeds { result.timing == timing }
  claim every contents: List<u8> {
    if succeeds and @holds(contents) { is_section(result, contents, 0, Size.largest()) }
  }

  @watched.unless_changed(() => read_section(@watched.file.reader(), timing, 0, Size.largest()))
}

// Packs the lines that start in start..end.
pub fn ListFile.section(self, timing: Timing, start: Size, end: Int) -> Section fails io.Error {
  require start < end, start <= @size
  claim never uses files except [files.read]
  claim if succeeds { result.timing == timing }
  claim every contents: List<u8> {
    if succeeds and @holds(contents) { is_section(result, contents, start, end) }
  }

  from = max(start - 1, 0)
  @watched.unless_changed(
    () => read_section(@watched.file.reader(from, @size - from), timing, start, end)
  )
}

// Packs all of a pipe or a device.
pub fn read_stream(path: Path, timing: Timing) -> Section {
  claim if succeeds { result.timing == timing }
  claim every contents: List<u8> {
    if succeeds and io.holds(path.display(), contents) {
      is_section(result, contents, 0, Size.largest())
    }
  }

  read_section(io.reader(path), timing, 0, Size.largest())
}

// Packs the lines that start in start..end, a piece at a time, while each is still in the cache.
fn read_section(take reader: io.Reader, timing: Timing, start: Size, end: Int) -> Section {
  proved require start < end, reader.position() == max(start - 1, 0)
  claim if succeeds { result.timing == timing }
  claim every contents: List<u8> {
    if succeeds and reads(reader, contents) { is_section(result, contents, start, end) }
  }

  spec opened = reader
  var section = Section.new(timing), searched = 0
  if start > 0 and not skip_line(edit reader, end) { return section }
  while reader.position() < end and section.mistake is none {
    invariant reader.name == opened.name and reader.end == opened.end and section.timing == timing
    invariant 0 <= searched <= reader.buffered().size
    invariant section.text.size <= reader.position() and cue_list.is_whole_lines(section.text)
    invariant reader.position() >= end or not reader.buffered()[..searched].has('\n')
    invariant every contents: List<u8> {
      if reads(opened, contents) {
        has_lines_before(section.text, contents, start, end, reader.position())
      }
    }

    is_at_end = reader.fill(searched + 1) <= searched
    text = reader.buffered()
    size = if is_at_end {
      text.size
    } else {
      size_of_lines(text, searched, end - reader.position())
    }

    lines = text[..size]
    added = if reader.position() > 0 {
      lines
    } else {
      lines.strip_prefix(byte_order_mark) else lines
    }

    prove every contents: List<u8> {
      if reads(opened, contents) {
        has_lines_before(section.text + added, contents, start, end, reader.position() + size)
          and (not is_at_end or reader.position() + size == contents.size)
      }
    } by {
      more_lines(section.text, contents, start, end, reader.position(), lines, added)
    }

    section.add(added)
    if is_at_end { break }
    searched = text.size - size
    reader.skip(size)
  }

  section
}

// Whether the reader can reach the end of these contents, and has agreed with them so far.
spec fn reads(reader: io.Reader, contents: [u8]) -> Bool {
  reader.end >= contents.size and io.holds(reader.name, contents)
}

// Whether the text has the lines of the section for start..end that come before `at`.
spec fn has_lines_before(text: [u8], contents: [u8], start: Int, end: Int, at: Int) -> Bool {
  line_start(contents, start) <= at <= line_start(contents, end)
    and line_start(contents, at) == at
    and section_start(contents, start) <= section_start(contents, at)
    and text == contents[section_start(contents, start)..section_start(contents, at)]
}

proof fn more_lines(
  text: [u8],
  contents: [u8],
  start: Int,
  end: Int,
  at: Int,
  lines: [u8],
  added: [u8],
) {
  spec to = at + lines.size

  require has_lines_before(text, contents, start, end, at), at < end
  require to <= contents.size, lines == contents[at..to]
  require to == contents.size or cue_list.is_whole_lines(lines)
  require every k in end - at - 1..lines.size - 1 { lines[k] != '\n' }
  require added == if at > 0 { lines } else { lines.strip_prefix(byte_order_mark) else lines }

  claim has_lines_before(text + added, contents, start, end, to)
}

// Moves past the next line feed. Returns false if the input ends, or it gets to `end`, before one.
fn skip_line(edit reader: io.Reader, end: Int) -> Bool {
  spec start = (old reader).position() + 1
  proved require start < end
  claim reader.name == old reader.name and reader.end == old reader.end
  claim every contents: List<u8> {
    if succeeds and reads(old reader, contents) {
      if result {
        reader.position() == line_start(contents, start) and reader.position() >= start
      } else {
        line_start(contents, start) == line_start(contents, end)
      }
    }
  }

  while reader.position() < end and reader.fill(1) > 0 {
    invariant reader.name == old reader.name
      and reader.end == old reader.end
      and reader.position() >= start - 1
    invariant every contents: List<u8> {
      if reads(old reader, contents) {
        every p in start - 1..reader.position() { p < contents.size and contents[p] != '\n' }
      }
    }

    feed = reader.buffered().find('\n')
    reader.skip(feed.map(at => at + 1) else reader.buffered().size)
    if feed is not none { return true }
  }

  false
}

// Returns the size of the whole lines that start before `end`. The first `searched` bytes have no
// line feed, and skipping them keeps a very long line from being searched again and again.
fn size_of_lines(text: [u8], searched: Size, end: Int) -> Size {
  require searched <= text.size, end > 0
  proved require not text[..searched].has('\n')
  claim result <= text.size and cue_list.is_whole_lines(text[..result])
  claim every k in end - 1..result - 1 { text[k] != '\n' }
  claim result >= end or not text[result..].has('\n')

  from = (end - 1).clamp(searched, text.size)
  if text[from..].find('\n') is some(at) { return from + at + 1 }
  text[searched..from].find_last('\n').map(at => searched + at + 1) else 0
}
