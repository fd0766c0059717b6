// The fast readers of deltas. They take a table a piece at a time, and keep no tick for long.
must not panic

import hint
import leb128
import masks
import ./deltas { escape }
import ./ticks { Tick }

const block_size = 64

pub data Tally { cues: Size = 0, last_tick: Tick = 0 }

// Returns none if the two together lead past the largest tick.
pub fn Tally.after(self, before: Tally) -> Tally? {
  cues = try Size.of(before.cues + @cues)
  Tally { cues, last_tick: try before.last_tick.checked_add(@last_tick) }
}

// Returns none if a delta is cut short, or leads past the largest tick.
fn plain_tally(bytes: [u8]) -> Tally? {
  ticks = deltas.decode(bytes) catch _ { return none }
  Tally { cues: ticks.size, last_tick: ticks.last() else 0 }
}

// Takes every byte for a small delta, and then corrects that at each escape.
pub simd fn tally(bytes: [u8]) -> Tally? {
  tested claim same as plain_tally

  var cues = bytes.size, small_sum = 0, wide_sum: Tick = 0, wide_end = 0
  for start in 0..bytes.size by block_size {
    var block = [u8(0); block_size]
    if start + block_size <= bytes.size {
      block.copy_from(bytes[start..start + block_size])
    } else {
      block[..bytes.size - start].copy_from(bytes[start..])
    }

    var block_sum: u32 = 0
    for lane in 0..block_size { block_sum += block[lane] }
    small_sum += block_sum

    var escapes = masks.bitmask_x64(lane => block[lane] == escape)
    while escapes != 0 {
      at = start + masks.first_set_bit(escapes)
      escapes = masks.clear_first_set_bit(escapes)
      if at < wide_end { continue }  // It's part of the varint before it.

      varint = try read_varint(bytes, at + 1)
      wide_end = at + 1 + varint.size
      wide_sum = try wide_sum.checked_add(varint.value)
      small_sum -= escape + varint.byte_sum
      cues -= varint.size
    }
  }

  Tally { cues, last_tick: try wide_sum.checked_add(small_sum) }
}

// Appends the ticks that follow `previous`, up to the first delta that's cut short or leads past
// the largest tick. Returns the number of bytes before that one.
pub fn decode_some(edit ticks: List<Tick>, bytes: [u8], previous: Tick) -> Size {
  start = ticks.size
  ticks.grow_by(bytes.size, 0)
  edit out = ticks[start..]
  var at = 0, count = 0, tick = previous
  while at < bytes.size {
    if bytes[at] != escape {
      tick = tick.checked_add(bytes[at]) else break
      at += 1
    } else {
      varint = read_varint(bytes, at + 1) else break
      tick = tick.checked_add(varint.value) else break
      at += 1 + varint.size
    }

    out[count] = tick
    count += 1
  }

  ticks.truncate(start + count)
  at
}

// Returns a place in the last ten bytes, or their end, where a delta starts unless an earlier one
// is damaged. A byte below 128 ends a delta, and no varint goes on through ten that aren't.
pub fn delta_start_near_end(bytes: [u8]) -> Size {
  tail = bytes.last_items(leb128.max_size)
  bytes.size - tail.size + (tail.find_last_where(byte => byte < 0x80) else -1) + 1
}

data Varint { value: Tick, size: Int, byte_sum: Int } where 1 <= size <= leb128.max_size

// Reads the delta that follows an escape. Returns none if it's cut short or too large.
inline fn read_varint(bytes: [u8], at: Size) -> Varint? {
  tested claim same as plain_read_varint

  // A varint's size is hard to predict, so one of up to four bytes is read with no branch on it.
  word = bytes.le32(at) else return plain_read_varint(bytes, at)
  ends = ~word & 0x8080_8080
  if ends == 0 { return plain_read_varint(bytes, at) }

  own = Int(word & (ends ^ (ends - 1)))
  pairs = (own & 0x007f_007f) | ((own >> 1) & 0x3f80_3f80)
  pair_sums = (own & 0x00ff_00ff) + ((own >> 8) & 0x00ff_00ff)
  Varint {
    value: (pairs & 0x3fff) | ((pairs >> 16) << 14),
    size: ends.trailing_zeros() / 8 + 1,
    byte_sum: (pair_sums & 0xffff) + (pair_sums >> 16),
  }
}

fn plain_read_varint(bytes: [u8], at: Size) -> Varint? {
  hint.no_inline()
  var end: Int = at
  value = try Tick.of(try leb128.read(bytes, edit end))
  Varint { value, size: end - at, byte_sum: bytes[at..end].sum(byte => Int(byte)) }
}
