// The fast readers of deltas. They take a table a piece at a time, and keep no tick for long.
must not panic

part proofs/scan

import leb128
import masks
import ./deltas { decoding, escape, first_delta, first_size }
import ./ticks { Tick }

const block_size = 64

pub data Tally { cues: Size = 0, last_tick: Tick = 0 }

// Returns none if the two together lead past the largest tick.
pub fn Tally.after(self, before: Tally) -> Tally? {
  claim every a: List<u8>, b: List<u8> {
    if is_tally_of(before, a) and is_tally_of(self, b) { is_tally_of(result, a + b) }
  } by {
    deltas.decodings_join(a, b, 0)
    totals_match(b, 0)
  }

  cues = try Size.of(before.cues + @cues)
  Tally { cues, last_tick: try before.last_tick.checked_add(@last_tick) }
}

// Whether this is the tally of the ticks that the bytes hold, or none if they're damaged.
pub spec fn is_tally_of(tally: Tally?, bytes: [u8]) -> Bool {
  ticks = decoding(bytes, 0) else return tally is none
  tally is some(found) and found.cues == ticks.size and found.last_tick == (ticks.last() else 0)
}

// Returns none if a delta is cut short, or leads past the largest tick.
fn plain_tally(bytes: [u8]) -> Tally? {
  claim is_tally_of(result, bytes)

  ticks = deltas.decode(bytes) catch _ { return none }
  Tally { cues: ticks.size, last_tick: ticks.last() else 0 }
}

// Takes every byte for a small delta, and then corrects that at each escape.
pub simd fn tally(bytes: [u8]) -> Tally? {
  claim same as plain_tally
  claim is_tally_of(result, bytes)
  claim terminates

  proof totals_match(bytes, 0)

  var cues = bytes.size, small_sum = byte_sum(bytes), wide_sum: Tick = 0, wide_end = 0
  for start in 0..bytes.size by block_size {
    invariant 0 <= wide_end <= bytes.size and bytes.size - wide_end <= cues <= bytes.size
    invariant is_corrected(bytes, wide_end, cues, small_sum + wide_sum)

    // No escape has been passed over.
    invariant every k in wide_end..min(start, bytes.size) { bytes[k] != escape }

    var block = [u8(0); block_size]
    if start + block_size <= bytes.size {
      block.copy_from(bytes[start..start + block_size])
    } else {
      block[..bytes.size - start].copy_from(bytes[start..])
    }

    var escapes = masks.bitmask_x64(lane => block[lane] == escape)
    spec var from = 0
    while escapes != 0 {
      invariant bytes[wide_end..].sum() <= small_sum
      invariant is_corrected(bytes, wide_end, cues, small_sum + wide_sum)
      invariant 0 <= from <= block_size
      invariant every k in wide_end..min(start + from, bytes.size) { bytes[k] != escape }
      invariant every lane in 0..block_size {
        has_bit(escapes, lane)
          == (lane >= from and start + lane < bytes.size and bytes[start + lane] == escape)
      }

      decreases escapes

      at = start + masks.first_set_bit(escapes)
      spec from = at - start + 1
      escapes = masks.clear_first_set_bit(escapes)
      if at < wide_end { continue }  // It's part of the varint before it.

      proof small_deltas_add_up(bytes, wide_end, at)
      proof wide_delta_adds_up(bytes, at)
      varint = try read_varint(bytes, at + 1)

      prove bytes[wide_end..].sum() == bytes[wide_end..at].sum() + bytes[at..].sum()
      wide_end = at + 1 + varint.size
      prove bytes[at..].sum() == bytes[at] + varint.byte_sum + bytes[wide_end..].sum()

      wide_sum = try wide_sum.checked_add(varint.value)
      small_sum -= bytes[at] + varint.byte_sum
      cues -= varint.size
    }
  }

  proof small_deltas_add_up(bytes, wide_end, bytes.size)
  Tally { cues, last_tick: try wide_sum.checked_add(small_sum) }
}

inline fn byte_sum(bytes: [u8]) -> Int {
  claim result == bytes.sum()

  bytes.sum(byte => Int(byte))
}

// Appends the ticks that follow `previous`, up to the first delta that's cut short or leads past
// the largest tick. Returns the number of bytes before that one.
pub fn decode_some(edit ticks: List<Tick>, bytes: [u8], previous: Tick) -> Size {
  claim result <= bytes.size
  claim terminates
  claim decoding(bytes[..result], previous) is some(added) and ticks == old ticks + added
  claim if decoding(bytes[..result], previous) is some(added) and result < bytes.size {
    first_size(bytes[result..]) == 0
      or (added.last() else previous) + first_delta(bytes[result..]) > Int.max_value()
  }

  start = ticks.size
  ticks.grow_by(bytes.size, 0)
  edit out = ticks[start..]
  var at = 0, count = 0, tick = previous
  while at < bytes.size {
    invariant decoding(bytes[..at], previous) == some(out[..count])
    invariant tick == (out[..count].last() else previous)

    proof one_more_delta(bytes, at, previous)
    if bytes[at] != escape {
      tick = tick.checked_add(bytes[at]) else break
      at += 1
    } else {
      varint = read_varint(bytes, at + 1) else break
      tick = tick.checked_add(varint.value) else break
      at += 1 + varint.size
    }

    out[count] = tick
    count += 1
  }

  ticks.truncate(start + count)
  at
}

// Returns a place in the last ten bytes, or their end, where a delta starts unless an earlier one
// is damaged. A byte below 128 ends a delta, and no varint goes on through ten that aren't.
pub fn delta_start_near_end(bytes: [u8]) -> Size {
  claim is_cut_before(bytes, bytes.size, result)

  tail = bytes.last_items(leb128.max_size)
  bytes.size - tail.size + (tail.find_last_where(byte => byte < 0x80) else -1) + 1
}

// Whether `cut` is just after the last byte below 128 before `end`, or else ten bytes back.
pub spec fn is_cut_before(bytes: [u8], end: Int, cut: Int) -> Bool {
  max(end - 10, 0) <= cut <= end <= bytes.size
    and (every k in cut..end { bytes[k] >= 128 })
    and (cut == max(end - 10, 0) or bytes[cut - 1] < 128)
}

pub spec fn cut_before(bytes: [u8], end: Int) -> Int {
  opaque

  require 0 <= end <= bytes.size
  claim is_cut_before(bytes, end, result)

  from = max(end - 10, 0)
  from + (bytes[from..end].find_last_where(byte => byte < 128) else -1) + 1
}

data Varint { value: Tick, size: Int, byte_sum: Int } where 1 <= size <= leb128.max_size

spec fn is_varint_at(found: Varint?, bytes: [u8], at: Size) -> Bool {
  rest = bytes[min(at, bytes.size)..]
  varint = found else return leb128.end(rest, 0) == 0 or leb128.first(rest) > Int.max_value()
  varint.size == leb128.end(rest, 0) and varint.value == leb128.first(rest)
}

// Reads the delta that follows an escape. Returns none if it's cut short or too large.
inline fn read_varint(bytes: [u8], at: Size) -> Varint? {
  claim same as plain_read_varint
  claim is_varint_at(result, bytes, at)
  claim if result is some(varint) {
    at + varint.size <= bytes.size and varint.byte_sum == bytes[at..at + varint.size].sum()
  }

  word = bytes.le32(at) else return plain_read_varint(bytes, at)
  if (word & 0x8080_8080) == 0x8080_8080 { return plain_read_varint(bytes, at) }
  varint = short_varint(word)
  prove bytes[at] == byte_of(word, 0) and bytes[at + 1] == byte_of(word, 1)
  prove bytes[at + 2] == byte_of(word, 2) and bytes[at + 3] == byte_of(word, 3)
  prove varint.byte_sum == bytes[at..at + varint.size].sum() by { cases varint.size }
  prove varint.size == leb128.end(bytes[at..], 0)
  prove varint.value == leb128.value(bytes[at..], varint.size)

  varint
}

// Reads a varint of up to four bytes. Its size is hard to predict, so there's no branch on that.
inline fn short_varint(word: u32) -> Varint {
  proved require (word & 0x8080_8080) != 0x8080_8080
  claim result.size
    == if byte_of(word, 0) < 128 {
      1
    } else if byte_of(word, 1) < 128 {
      2
    } else if byte_of(word, 2) < 128 {
      3
    } else {
      4
    } by bits

  claim result.size < 4 or byte_of(word, 3) < 128 by bits
  claim result.byte_sum
    == kept(word, 0, result.size)
      + kept(word, 1, result.size)
      + kept(word, 2, result.size)
      + kept(word, 3, result.size) by bits
  claim result.value
    == (kept(word, 0, result.size) % 128)
      + (kept(word, 1, result.size) % 128) * 128
      + (kept(word, 2, result.size) % 128) * 16384
      + (kept(word, 3, result.size) % 128) * 2097152 by bits

  ends = ~word & 0x8080_8080
  own = Int(word & (ends ^ (ends - 1)))
  pairs = (own & 0x007f_007f) | ((own >> 1) & 0x3f80_3f80)
  pair_sums = (own & 0x00ff_00ff) + ((own >> 8) & 0x00ff_00ff)
  Varint {
    value: (pairs & 0x3fff) | ((pairs >> 16) << 14),
    size: ends.trailing_zeros() / 8 + 1,
    byte_sum: (pair_sums & 0xffff) + (pair_sums >> 16),
  }
}

spec fn byte_of(word: u32, i: Int) -> Int { (Int(word) >> (8 * i)) & 0xff }

// The word's byte `i` if it's among the first `size`, and otherwise 0.
spec fn kept(word: u32, i: Int, size: Int) -> Int {
  if i < size { byte_of(word, i) } else { 0 }
}

fn plain_read_varint(bytes: [u8], at: Size) -> Varint? {
  claim if result is some(value) { value.byte_sum <= 4095 and at + value.size <= bytes.size }

  claim is_varint_at(result, bytes, at)

  var end: Int = at
  value = try Tick.of(try leb128.read(bytes, edit end))
  Varint { value, size: end - at, byte_sum: byte_sum(bytes[at..end]) }
}
