// Prints a table's listing. Nearly all of the time goes to the system's writes, so other cores
// prepare the next blocks while one writes. A file takes them fastest if they all have the same
// round size, so a line may be split between two.
import cores
import io
import leb128
import ./lines
import ./packed { Header }
import ./scan
import ./table_file { TableFile }
import ./ticks { Rate, Tick }

// Only one core can write at a time, and three more are enough to keep the writes coming.
const max_cores = 4

// Below this many cues, starting threads costs more than it saves.
const min_cues_for_cores = 50_000

// The table has to have passed its check, which gives the header.
pub fn print(table: TableFile, header: Header, block_size: Size) {
  require block_size > 0

  cores.at_most(if header.count < min_cues_for_cores { 1 } else { max_cores })
  _ = cores.fold_stream(
    Cutter.new(header, block_size),
    (edit cutter) => cutter.next_block(table),
    :in_order,
    (),
    block => block.text(header.rate, block_size),
    (edit _, text) => io.with_stdout(add => add(text)),
  )
}

// A block has some text that's left over from the one before, and then a line for each tick.
type Block { lead: List<u8> = [], ticks: List<Tick> = [] }

fn Block.text(self, rate: Rate, block_size: Size) -> List<u8> {
  var text = List<u8>()
  text.reserve(block_size + lines.max_excess)
  text.extend(@lead)
  lines.put_lines(edit text, @ticks, rate)
  text.truncate(block_size)
  text
}

// Decodes the table in order, and deals its ticks out to blocks.
type Cutter { rate: Rate, block_size: Size, next: Block, at: Size, last_tick: Tick = 0 }

fn Cutter.new(header: Header, block_size: Size) -> Cutter {
  heading = lines.heading(Size(header.count), header.rate)
  next = Block { lead: heading.into_bytes() }
  Cutter { rate: header.rate, block_size, next, at: header.size }
}

fn Cutter.next_block(edit self, table: TableFile) -> Block? {
  var block = replace(edit @next, Block {})
  var room = @block_size - block.lead.size, count = 0
  while room > 0 {
    line_size = @line_size(block.ticks.get(count) else @last_tick)
    wanted = room.ceil_div(line_size)
    if count < block.ticks.size {
      run = block.ticks[count..].first_items(wanted)
      alike = @count_lines_of_size(run, line_size)
      count += alike
      room -= alike * line_size
    } else if @at < table.size {
      @decode_more(edit block.ticks, table, wanted)
    } else {
      break
    }
  }

  if room == @block_size { return none }
  @next.ticks = block.ticks.split_off(count)
  if room < 0 {
    cut = if block.ticks.last() is some(tick) {
      lines.line(tick, @rate).into_bytes()
    } else {
      block.lead
    }

    @next.lead = cut.last_items(-room).list()
  }

  block
}

fn Cutter.line_size(self, tick: Tick) -> Size { lines.line(tick, @rate).size }

// Lines only get longer, and seldom do.
fn Cutter.count_lines_of_size(self, ticks: [Tick], size: Size) -> Size {
  if ticks.last() is some(last) and @line_size(last) == size { return ticks.size }
  ticks.partition_point(tick => @line_size(tick) == size)
}

// Adds at least one tick, and about `wanted`. The margin is for the deltas that take several bytes.
fn Cutter.decode_more(edit self, edit ticks: List<Tick>, table: TableFile, wanted: Size) {
  bytes = table.read(@at, @at + wanted + wanted / 4 + leb128.max_size)
  used = scan.decode_some(edit ticks, bytes, @last_tick)
  if used == 0 { fail table.changed() }
  @at += used
  @last_tick = ticks[ticks.size - 1]
}
