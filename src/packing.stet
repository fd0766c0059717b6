// Reads a cue list, and saves its packed table. A long file's sections are packed on all cores.
import cores
import file_changes
import io
import ./packed
import ./section { BadLine, Progress, Section }
import ./ticks { Rate }

const byte_order_mark: [u8; 3] = [0xef, 0xbb, 0xbf]

pub fn pack(input: Path, rate: Rate, output: Path, section_size: Size) {
  require section_size > 0

  if io.stat(input)?.kind != some(:file) {
    return save_section(output, read_section(io.reader(input), rate, Size.largest()))
  }

  file = io.open(input)
  stat = file.stat()
  list = ListFile { size: file.size(), file, stat, rate, section_size }
  if list.size <= section_size { return save_section(output, list.only_section()) }
  if can_be_drafted(output) { return list.save_while_packing(output) }
  (count, deltas) = list.pack(List<u8>(), (edit deltas, bytes) => deltas.extend(bytes))
  save(output, rate, count, [], deltas)
}

// Saves a list that was read as one section.
fn save_section(output: Path, section: Section) {
  var progress = Progress.new(section.rate)
  first_delta = progress.join(section)
  save(output, section.rate, progress.count, first_delta, section.deltas)
}

fn save(output: Path, rate: Rate, count: Size, first_deltas: [u8], other_deltas: [u8]) {
  io.save_or_print(output, add => {
    add(packed.header_bytes(rate, count))
    add(first_deltas)
    add(other_deltas)
  })
}

// A cue list in a regular file, with its `stat` from before any of it was read.
type ListFile { file: io.File, stat: io.Stat, size: Size, rate: Rate, section_size: Size }
  where section_size > 0

// A plain file is saved by way of a draft, which is dropped if there's a mistake. A pipe can't be,
// and a link may lead to one, so their table is held until it's whole.
fn can_be_drafted(output: Path) -> Bool {
  stat = io.stat_no_follow(output) catch _ { return false }
  if stat is some(found) { found.kind is :file } else { true }
}

// The header comes first, but its size depends on the number of cues. So that's guessed, and the
// list is packed again if the guess leaves the wrong amount of room.
fn ListFile.save_while_packing(self, output: Path) {
  var guess = @estimate_count()
  loop {
    return @save_with_guess(output, guess) catch e {
      match e {
        WrongGuess(wrong) => {
          guess = wrong.count
          continue
        }
        BadLine(bad_line) => fail bad_line
        io.Error(error) => {
          // A mistake in the list is reported ahead of any trouble with the output.
          _ = @pack((), (edit _, _) => {})
          fail error
        }
      }
    }
  }
}

data WrongGuess { count: Size }

fn ListFile.save_with_guess(self, output: Path, guess: Size) {
  file_changes.save_by_writer(output, (edit writer) => {
    writer.add(packed.header_bytes(@rate, guess))
    room = writer.position()
    (count, filled) = @pack(writer.take(), add_and_sync)
    writer = filled
    header = packed.header_bytes(@rate, count)
    if header.size != room { fail WrongGuess { count } }
    writer.rewrite(0, header)
  })
}

const bytes_per_sync = 1 << 22

// The save ends with a sync. Syncing on the way too lets the disk work while the other cores pack.
fn add_and_sync(edit writer: file_changes.Writer, bytes: [u8]) {
  before = writer.position()
  writer.add(bytes)
  if writer.position() / bytes_per_sync > before / bytes_per_sync { writer.sync() }
}

// Takes the whole list to be as dense as its middle.
fn ListFile.estimate_count(self) -> Size {
  sample_size = min(@section_size, 1 << 16)
  @section(@size / 2, sample_size).count * (@size / sample_size)
}

// Adds the deltas to `out`, in order. Returns the number of cues, and `out`.
fn ListFile.pack<T: Owned>(
  self,
  take out: T,
  add: concurrent fn(edit T, [u8]) fails io.Error,
) -> (Size, T) {
  starts = List.filled_by(@size.ceil_div(@section_size), i => i * @section_size)
  (progress, filled) = cores.fold(
    starts,
    :in_order,
    (Progress.new(@rate), out),
    start => @section(start, @section_size),
    (edit state, section) => {
      add(edit state.1, state.0.join(section))
      add(edit state.1, section.deltas)
    },
  )

  (progress.count, filled)
}

// This doesn't go by the file's size, which is 0 for some that the system makes as they're read.
fn ListFile.only_section(self) -> Section {
  @unless_changed(() => read_section(@file.reader(), @rate, Size.largest()))
}

// Packs the lines that start in the `size` bytes from `start` on.
fn ListFile.section(self, start: Size, size: Size) -> Section {
  @unless_changed(() => {
    (from, end) = (max(start - 1, 0), start + size)
    var reader = @file.reader(from, @size - from)
    if start > 0 { skip_line(edit reader, end) }
    read_section(reader, @rate, end)
  })
}

// Fails if the file has been written to by the time it's read. So all the sections come from one
// list, and a change isn't reported as a mistake or as some other trouble.
inline fn ListFile.unless_changed(self, read: fn() -> Section fails io.Error) -> Section {
  section = read() catch error {
    @check_unchanged()
    fail error
  }

  @check_unchanged()
  section
}

fn ListFile.check_unchanged(self) {
  if @file.stat() != @stat { fail @file.error(:changed) }
}

// Moves past the next line feed, but gives up once it's past `end`.
fn skip_line(edit reader: io.Reader, end: Size) {
  while reader.position() < end and reader.fill(1) > 0 {
    feed = reader.buffered().find('\n')
    reader.skip(feed.map(at => at + 1) else reader.buffered().size)
    if feed is not none { return }
  }
}

// Packs the lines that start before `end`, a piece at a time, while each is still in the cache.
fn read_section(take reader: io.Reader, rate: Rate, end: Size) -> Section {
  var section = Section.new(rate), searched = 0
  while reader.position() < end and section.mistake is none {
    is_at_end = reader.fill(searched + 1) <= searched
    text = reader.buffered()
    size = if is_at_end {
      text.size
    } else {
      size_of_lines(text, searched, end - reader.position())
    }

    lines = text[..size]
    section.add(
      if reader.position() > 0 { lines } else { lines.strip_prefix(byte_order_mark) else lines }
    )
    if is_at_end { break }
    searched = text.size - size
    reader.skip(size)
  }

  section
}

// Returns the size of the whole lines that start before `end`. The first `searched` bytes have no
// line feed, and skipping them keeps a very long line from being searched again and again.
fn size_of_lines(text: [u8], searched: Size, end: Size) -> Size {
  require searched <= text.size

  from = (end - 1).clamp(searched, text.size)
  if text[from..].find('\n') is some(at) { return from + at + 1 }
  text[searched..from].find_last('\n').map(at => searched + at + 1) else 0
}
