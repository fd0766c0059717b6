// Writes each tick as its delta from the tick before, or from 0 if it's the first.
//
//   a delta up to 254   one byte, which is the delta
//   any larger delta    the escape byte 255, and then the delta as a LEB128 varint
must not panic

import leb128
import ./ticks { Tick }

pub const escape: u8 = 255

// The bytes of one delta.
pub spec fn delta_encoding(delta: Int) -> [u8] {
  claim result.size >= 1

  if delta <= 254 { [u8.wrap(delta)] } else { [255] + leb128.encoding(delta) }
}

// The bytes of the ticks that follow the tick `previous`.
pub spec fn encoding(ticks: [Tick], previous: Int) -> [u8] {
  first = ticks.first() else return []
  delta_encoding(first - previous) + encoding(ticks[1..], first)
}

pub inline fn put_delta(edit out: List<u8>, delta: u64) {
  claim out == old out + delta_encoding(Int(delta))

  if delta < escape {
    out.push(u8(delta))
  } else {
    out.push(escape)
    leb128.put(edit out, delta)
  }
}

// The plain encoder, which goes cue by cue.
pub fn encode(ticks: [Tick]) -> List<u8> {
  proved require ticks.is_sorted()
  claim result == encoding(ticks, 0)

  var out = List<u8>(), previous: Tick = 0
  out.reserve(ticks.size)
  for i, tick in ticks {
    invariant previous == if i == 0 { 0 } else { ticks[i - 1] }
    invariant out + encoding(ticks[i..], previous) == encoding(ticks, 0)

    put_delta(edit out, u64(tick - previous))
    previous = tick
  }

  out
}
