// Reads a cue list, and saves its packed table. A long file's sections are packed on all cores.
import cores
import file_changes
import io
import ./list_file { ListFile }
import ./packed
import ./section { BadLine, Progress, Section }
import ./ticks { Rate }

pub fn pack(input: Path, rate: Rate, output: Path, section_size: Size) {
  require section_size > 0

  if io.stat(input)?.kind != some(:file) {
    return save_section(output, list_file.read_stream(input, rate))
  }

  file = ListFile.open(input)
  if file.size <= section_size { return save_section(output, file.only_section(rate)) }
  list = LongList { file, rate, section_size }
  if can_be_drafted(output) { return list.save_while_packing(output) }
  (count, deltas) = list.pack(List<u8>(), (edit deltas, bytes) => deltas.extend(bytes))
  save(output, rate, count, [], deltas)
}

// Saves a list that was read as one section.
fn save_section(output: Path, section: Section) {
  var progress = Progress.new(section.rate)
  first_delta = progress.join(section)
  save(output, section.rate, progress.count, first_delta, section.deltas)
}

fn save(output: Path, rate: Rate, count: Size, first_deltas: [u8], other_deltas: [u8]) {
  io.save_or_print(output, add => {
    add(packed.header_bytes(rate, count))
    add(first_deltas)
    add(other_deltas)
  })
}

// A list that has more than one section.
type LongList { file: ListFile, rate: Rate, section_size: Size } where 0 < section_size < file.size

// A plain file is saved by way of a draft, which is dropped if there's a mistake. A pipe can't be,
// and a link may lead to one, so their table is held until it's whole.
fn can_be_drafted(output: Path) -> Bool {
  stat = io.stat_no_follow(output) catch _ { return false }
  if stat is some(found) { found.kind is :file } else { true }
}

// The header comes first, but its size depends on the number of cues. So that's guessed, and the
// list is packed again if the guess leaves the wrong amount of room.
fn LongList.save_while_packing(self, output: Path) {
  var guess = @estimate_count()
  loop {
    return @save_with_guess(output, guess) catch e {
      match e {
        WrongGuess(wrong) => {
          guess = wrong.count
          continue
        }
        BadLine(bad_line) => fail bad_line
        io.Error(error) => {
          // A mistake in the list is reported ahead of any trouble with the output.
          _ = @pack((), (edit _, _) => {})
          fail error
        }
      }
    }
  }
}

data WrongGuess { count: Size }

fn LongList.save_with_guess(self, output: Path, guess: Size) {
  file_changes.save_by_writer(output, (edit writer) => {
    writer.add(packed.header_bytes(@rate, guess))
    room = writer.position()
    (count, filled) = @pack(writer.take(), add_and_sync)
    writer = filled
    header = packed.header_bytes(@rate, count)
    if header.size != room { fail WrongGuess { count } }
    writer.rewrite(0, header)
  })
}

const bytes_per_sync = 1 << 22

// The save ends with a sync. Syncing on the way too lets the disk work while the other cores pack.
fn add_and_sync(edit writer: file_changes.Writer, bytes: [u8]) {
  before = writer.position()
  writer.add(bytes)
  if writer.position() / bytes_per_sync > before / bytes_per_sync { writer.sync() }
}

// Takes the whole list to be as dense as its middle.
fn LongList.estimate_count(self) -> Size {
  sample_size = min(@section_size, 1 << 16)
  middle = @file.size / 2
  @file.section(@rate, middle, middle + sample_size).count * (@file.size / sample_size)
}

// Adds the deltas to `out`, in order. Returns the number of cues, and `out`.
fn LongList.pack<T: Owned>(
  self,
  take out: T,
  add: concurrent fn(edit T, [u8]) fails io.Error,
) -> (Size, T) {
  starts = List.filled_by(@file.size.ceil_div(@section_size), i => i * @section_size)
  (progress, filled) = cores.fold(
    starts,
    :in_order,
    (Progress.new(@rate), out),
    start => @file.section(@rate, start, start + @section_size),
    (edit state, section) => {
      add(edit state.1, state.0.join(section))
      add(edit state.1, section.deltas)
    },
  )

  (progress.count, filled)
}
