// Prints a table's listing. Nearly all of the time goes to the system's writes, so other cores
// prepare the next blocks while one writes. A file takes them fastest if they all have the same
// round size, so a line may be split between two.
must not panic

import cores
import io
import leb128
import ./deltas
import ./listing_lines { Format, text_of, text_of_all }
import ./packed { Header }
import ./scan
import ./table_file { Layout, TableFile }
import ./ticks { Tick }
import ./timecodes { Timecode }

// Only one core can write at a time, and three more are enough to keep the writes coming.
const max_cores = 4

// Below this many cues, starting threads costs more than it saves.
const min_cues_for_cores = 50_000

// What has gone to standard output. Only proofs keep this.
pub type Printer { pub readonly printed: ProofOnly<List<u8>> = proof_only([]) }

fn Printer.print(edit self, text: [u8]) {
  claim if succeeds {
    io.printed() == some(text) and @printed == old @printed + text
  }

  io.with_stdout(add => add(text))
  @printed = proof_only(@printed + text)
}

pub spec fn listing_of(ticks: [Tick], format: Format) -> [u8] {
  listing_lines.heading_text(ticks.size, format) + text_of_all(ticks, format)
}

// The table has to have passed its check, which gives the layout.
pub fn print(table: TableFile, layout: Layout, timecode: Timecode?, block_size: Size) -> Printer {
  require block_size > 0, layout.header.count <= Size.largest(), layout.end <= table.size
  claim never uses files except [files.read]
  claim never uses Stdout except [Printer.print]
  claim every bytes: List<u8> {
    if succeeds
        and table.holds(bytes)
        and layout.is_of(bytes)
        and packed.ticks_of(bytes) is some(ticks) {
      result.printed == listing_of(ticks, Format { rate: layout.header.rate, timecode })
    }
  }

  cores.at_most(if layout.header.count < min_cues_for_cores { 1 } else { max_cores })
  print_blocks(table, layout.end, Cutter.new(layout.header, timecode, block_size)).0
}

// The claims have the form of the fold's invariants, which can't be written in it.
fn print_blocks(table: TableFile, end: Size, take first: Cutter) -> (Printer, Cutter) {
  proved require first.given.size == 0, end <= table.size
  claim if succeeds {
    result.1.format == first.format and result.1.block_size == first.block_size
  }

  claim if succeeds { result.0.printed == result.1.given }
  claim every bytes: List<u8> {
    if succeeds and table.holds(bytes) and first.rest(bytes[..end]) is some(all) {
      result.1.rest(bytes[..end]) is some(after) and result.1.given + after == all
    }
  }

  claim every bytes: List<u8> {
    if succeeds and table.holds(bytes) and first.rest(bytes[..end]) is some(all) {
      result.1.given == all
    }
  }

  (format, block_size) = (first.format, first.block_size)
  cores.fold_stream(
    first,
    (edit cutter) => cutter.next_block(table, end),
    :in_order,
    Printer {},
    block => block.text(format, block_size),
    (edit printer, text) => printer.print(text),
  )
}

// A block has some text that's left over from the one before, and then a line for each tick.
type Block { lead: List<u8> = [], ticks: List<Tick> = [] }

// This can run past the block's size, and the next block then leads with the excess.
spec fn Block.whole_text(self, format: Format) -> [u8] { @lead + text_of_all(@ticks, format) }

spec fn Block.own_text(self, format: Format, block_size: Size) -> [u8] {
  @whole_text(format)[..min(@whole_text(format).size, block_size)]
}

fn Block.text(self, format: Format, block_size: Size) -> List<u8> {
  claim result == @own_text(format, block_size)

  var text = List<u8>()
  text.reserve(block_size + listing_lines.max_excess)
  text.extend(@lead)
  listing_lines.put_lines(edit text, @ticks, format)
  text.truncate(block_size)
  text
}

// Decodes a table's deltas in order.
type Decoder { at: Size, last_tick: Tick = 0 }

// The ticks that are still to come, if the table is these bytes up to where its deltas end.
spec fn Decoder.rest(self, bytes: [u8]) -> List<Tick>? {
  deltas.decoding(bytes[min(@at, bytes.size)..], @last_tick)
}

// Adds at least one tick, and about `wanted`. The margin is for the deltas that take several bytes.
fn Decoder.decode_more(
  edit self,
  edit ticks: List<Tick>,
  table: TableFile,
  end: Size,
  wanted: Size,
) {
  proved require @at < end <= table.size, @follows(ticks)
  claim @follows(ticks) and (old ticks).is_prefix_of(ticks)
  claim every bytes: List<u8> {
    if succeeds and table.holds(bytes) and (old self).rest(bytes[..end]) is some(before) {
      @rest(bytes[..end]) is some(after) and ticks + after == old ticks + before
    }
  }

  piece = table.read(@at, min(@at + wanted + wanted / 4 + leb128.max_size, end))
  used = scan.decode_some(edit ticks, piece, @last_tick)
  if used == 0 { fail table.changed() }
  prove every bytes: List<u8> {
    if table.holds(bytes) and @rest(bytes[..end]) is some(before) {
      deltas.decoding(bytes[@at + used..end], ticks[ticks.size - 1]) is some(after)
        and ticks + after == old ticks + before
    }
  } by {
    deltas.decodings_join(piece[..used], bytes[@at + used..end], @last_tick)
  }

  @at += used
  @last_tick = ticks[ticks.size - 1]
}

// Whether the ticks are in order, and none is later than the next to be decoded.
spec fn Decoder.follows(self, ticks: [Tick]) -> Bool {
  (every i in 1..ticks.size { ticks[i - 1] <= ticks[i] }) and (ticks.last() else 0) <= @last_tick
}

// Deals a table's ticks out to blocks. `given` is the text of the blocks so far.
type Cutter {
  format: Format,
  block_size: Size,
  next: Block,
  decoder: Decoder,
  given: ProofOnly<List<u8>> = proof_only([]),
} where block_size > 0
  claim @decoder.follows(@next.ticks)

// The text that's still to come, if the table is these bytes up to where its deltas end.
spec fn Cutter.rest(self, bytes: [u8]) -> [u8]? {
  @next.lead + text_of_all(@next.ticks + try @decoder.rest(bytes), @format)
}

fn Cutter.new(header: Header, timecode: Timecode?, block_size: Size) -> Cutter {
  require block_size > 0, header.count <= Size.largest()

  format = Format { rate: header.rate, timecode }
  heading = listing_lines.heading(Size(header.count), format)
  next = Block { lead: heading.into_bytes() }
  Cutter { format, block_size, next, decoder: Decoder { at: header.size } }
}

fn Cutter.next_block(edit self, table: TableFile, end: Size) -> Block? {
  proved require end <= table.size
  claim @format == old @format and @block_size == old @block_size
  claim if succeeds {
    @given == old @given + (result?.own_text(@format, @block_size) else [])
  }

  // No text is lost or repeated between two blocks, and they go on to the end.
  claim every bytes: List<u8> {
    if succeeds and table.holds(bytes) and (old self).rest(bytes[..end]) is some(before) {
      @rest(bytes[..end]) is some(after)
        and if result is some(block) {
          before == block.own_text(@format, @block_size) + after
        } else {
          before.size == 0 and after.size == 0
        }
    }
  }

  var block = replace(edit @next, Block {})
  (count, room) =
    fill(edit block.ticks, edit @decoder, table, end, @format, @block_size - block.lead.size)
  if room == @block_size { return none }
  spec ticks = block.ticks
  @next.ticks = block.ticks.split_off(count)
  if room < 0 {
    cut = if block.ticks.last() is some(tick) {
      proof listing_lines.texts_join(block.ticks, count - 1, 1, @format)
      listing_lines.line(tick, @format).into_bytes()
    } else {
      block.lead
    }

    @next.lead = cut.last_items(-room).list()
  }

  prove block.own_text(@format, @block_size) + @next.lead == block.whole_text(@format)
  prove every bytes: List<u8> {
    if table.holds(bytes) and @decoder.rest(bytes[..end]) is some(rest) {
      text_of_all(ticks + rest, @format)
        == text_of_all(block.ticks, @format) + text_of_all(@next.ticks + rest, @format)
    }
  } by {
    rest = @decoder.rest(bytes.first_items(end)) else []
    prove ticks + rest == block.ticks + (@next.ticks + rest)
  }

  @given = proof_only(@given + block.own_text(@format, @block_size))
  block
}

// Decodes ticks until their lines fill the space, or the table ends. Returns how many lines that
// takes, and the room that's left, which is negative if the last of them runs over.
fn fill(
  edit ticks: List<Tick>,
  edit decoder: Decoder,
  table: TableFile,
  end: Size,
  format: Format,
  space: Int,
) -> (Size, Int) {
  proved require decoder.follows(ticks), end <= table.size, space <= Size.largest()
  claim decoder.follows(ticks)
  claim if succeeds {
    (count, room) = result
    count <= ticks.size
      and room == space - text_of_all(ticks[..count], format).size
      and (count == 0 or -room < text_of(ticks[count - 1], format).size)
      and (room <= 0 or (count == ticks.size and decoder.at >= end))
      and (count == 0 or room < space)
  }

  claim every bytes: List<u8> {
    if succeeds and table.holds(bytes) and (old decoder).rest(bytes[..end]) is some(before) {
      decoder.rest(bytes[..end]) is some(after) and ticks + after == old ticks + before
    }
  }

  var room = space, count = 0
  while room > 0 {
    invariant decoder.follows(ticks) and 0 <= count <= ticks.size

    size = line_size(ticks.get(count) else decoder.last_tick, format)
    wanted = room.ceil_div(size)
    if count < ticks.size {
      alike = count_lines_of_size(ticks[count..].first_items(wanted), format, size)
      proof listing_lines.run_has_one_size(ticks[count..][..alike], format)
      proof listing_lines.texts_join(ticks, count, alike, format)
      count += alike
      room -= alike * size
    } else if decoder.at < end {
      decoder.decode_more(edit ticks, table, end, wanted)
    } else {
      break
    }
  }

  (count, room)
}

fn line_size(tick: Tick, format: Format) -> Size {
  claim result == text_of(tick, format).size and result > 0

  listing_lines.line(tick, format).size
}

// Lines only get longer, and seldom do.
fn count_lines_of_size(ticks: [Tick], format: Format, size: Size) -> Size {
  proved require ticks.size > 0, text_of(ticks[0], format).size == size
  claim 1 <= result <= ticks.size and text_of(ticks[result - 1], format).size == size

  if line_size(ticks[ticks.size - 1], format) == size { return ticks.size }
  ticks.partition_point(tick => line_size(tick, format) == size)
}
