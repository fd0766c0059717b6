// Writes each tick as its delta from the tick before, or from 0 if it's the first.
//
//   a delta up to 254   one byte, which is the delta
//   any larger delta    the escape byte 255, and then the delta as a LEB128 varint
must not panic

part proofs/deltas

import leb128
import ./ticks { Tick }

pub const escape: u8 = 255

// The bytes of one delta.
pub spec fn delta_encoding(delta: Int) -> [u8] {
  claim result.size >= 1

  if delta <= 254 { [u8.wrap(delta)] } else { [255] + leb128.encoding(delta) }
}

// The bytes of the ticks that follow the tick `previous`.
pub spec fn encoding(ticks: [Tick], previous: Int) -> [u8] {
  first = ticks.first() else return []
  delta_encoding(first - previous) + encoding(ticks[1..], first)
}

pub inline fn put_delta(edit out: List<u8>, delta: u64) {
  claim out == old out + delta_encoding(Int(delta))

  if delta < escape {
    out.push(u8(delta))
  } else {
    out.push(escape)
    leb128.put(edit out, delta)
  }
}

// The plain encoder, which goes cue by cue.
pub fn encode(ticks: [Tick]) -> List<u8> {
  proved require ticks.is_sorted()
  claim result == encoding(ticks, 0)

  var out = List<u8>(), previous: Tick = 0
  out.reserve(ticks.size)
  for i, tick in ticks {
    // What's been written and what's still to come make up the whole encoding.
    invariant out + encoding(ticks[i..], previous) == encoding(ticks, 0)

    put_delta(edit out, u64(tick - previous))
    previous = tick
  }

  out
}

// A delta that's cut short, or that leads past the largest tick. Cues are numbered from 1.
pub data BadDelta { cue: Int }

// Returns the delta that the bytes start with and its size, or none if it's cut short or too large.
fn read_delta(bytes: [u8]) -> (Tick, Size)? {
  claim if result is some(read) { 1 <= read.1 <= bytes.size }

  first = try bytes.first()
  if first != escape { return (first, 1) }
  var end = 1
  wide = try leb128.read(bytes, edit end)
  (try Tick.of(wide), end)
}

pub fn decode(bytes: [u8]) -> List<Tick> fails BadDelta {
  claim succeeds == (decoding(bytes, 0) is not none)
  claim if succeeds { decoding(bytes, 0) == some(result) }

  // It undoes the encoding of any table.
  claim every ticks: List<Tick> {
    if ticks.is_sorted() and bytes == encoding(ticks, 0) { succeeds and result == ticks }
  } by {
    decoding_undoes_encoding(ticks, 0)
  }

  var ticks = List<Tick>(), previous: Tick = 0, at: Size = 0
  while at < bytes.size {
    invariant decoding(bytes, 0)
      == if decoding(bytes[at..], previous) is some(rest) { some(ticks + rest) } else { none }

    cue = ticks.size + 1
    (delta, size) = read_delta(bytes[at..]) else fail BadDelta { cue }
    previous = previous.checked_add(delta) else fail BadDelta { cue }
    ticks.push(previous)
    at += size
  }

  ticks
}

// The size of the delta that the bytes start with, or 0 if it's cut short or has over 64 bits.
pub spec fn first_size(bytes: [u8]) -> Int {
  claim 0 <= result <= bytes.size

  first = bytes.first() else return 0
  if first != 255 { return 1 }
  if leb128.end(bytes[1..], 0) > 0 { 1 + leb128.end(bytes[1..], 0) } else { 0 }
}

// The delta that the bytes start with.
pub spec fn first_delta(bytes: [u8]) -> Int {
  claim result >= 0

  first = bytes.first() else return 0
  if first == 255 { Int(leb128.first(bytes[1..])) } else { Int(first) }
}

// The ticks that the bytes hold after the tick `previous`, or none if they're damaged.
pub spec fn decoding(bytes: [u8], previous: Int) -> List<Tick>? {
  decreases bytes.size
  claim if result is some(ticks) {
    ticks.size <= bytes.size and (ticks.size == 0) == (bytes.size == 0)
  }

  claim if result is some(ticks) {
    every i, tick in ticks {
      tick >= if i == 0 { previous } else { ticks[i - 1] }
    }
  }

  if bytes.size == 0 { return [] }
  tick = previous + first_delta(bytes)
  if first_size(bytes) == 0 or not 0 <= tick <= Int.max_value() { return none }
  [tick] + try decoding(bytes[first_size(bytes)..], tick)
}
