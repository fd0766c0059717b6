// Why deltas can be written and read a piece at a time, and why they read back.
part of deltas

// Ticks can be encoded in two parts, if the second counts from the first's last tick.
pub proof fn encodings_join(a: [Tick], b: [Tick], previous: Int) {
  claim encoding(a + b, previous) == encoding(a, previous) + encoding(b, a.last() else previous)

  if a.first() is some(first) { encodings_join(a[1..], b, first) }
}

// Bytes can be decoded in two parts, if the first ends with a whole delta.
pub proof fn decodings_join(a: [u8], b: [u8], previous: Int) {
  decreases a.size
  claim if decoding(a, previous) is some(ticks) {
    decoding(a + b, previous)
      == if decoding(b, ticks.last() else previous) is some(rest) {
        some(ticks + rest)
      } else {
        none
      }
  }

  if first_size(a) > 0 {
    first_delta_stays(a, b)
    decodings_join(a[first_size(a)..], b, previous + first_delta(a))
  }
}

// What follows a whole delta makes no difference to it.
pub proof fn first_delta_stays(a: [u8], b: [u8]) {
  require first_size(a) > 0
  claim first_size(a + b) == first_size(a) and first_delta(a + b) == first_delta(a)

  if a[0] == 255 { varint_stays(a[1..], b) }
}

// Nor does cutting off what follows it.
pub proof fn first_delta_survives(bytes: [u8], size: Int) {
  require 0 < first_size(bytes) <= size <= bytes.size
  claim first_size(bytes[..size]) == first_size(bytes)
  claim first_delta(bytes[..size]) == first_delta(bytes)

  if bytes[0] == 255 { varint_survives(bytes[1..], size - 1) }
}

pub proof fn varint_survives(bytes: [u8], size: Int) {
  require 0 < leb128.end(bytes, 0) <= size <= bytes.size
  claim leb128.end(bytes[..size], 0) == leb128.end(bytes, 0)
  claim leb128.first(bytes[..size]) == leb128.first(bytes)

  varint_end_survives(bytes, size, 0)
}

proof fn varint_end_survives(bytes: [u8], size: Int, from: Int) {
  require 0 < leb128.end(bytes, from) <= size <= bytes.size
  decreases max(10 - from, 0)
  claim from < size and leb128.end(bytes[..size], from) == leb128.end(bytes, from)

  if bytes[from] >= 128 { varint_end_survives(bytes, size, from + 1) }
}

pub proof fn varint_stays(a: [u8], b: [u8]) {
  require leb128.end(a, 0) > 0
  claim leb128.end(a + b, 0) == leb128.end(a, 0) and leb128.first(a + b) == leb128.first(a)

  varint_end_stays(a, b, 0)
  prove every size in 0..a.size + 1 { leb128.value(a + b, size) == leb128.value(a, size) }
}

proof fn varint_end_stays(a: [u8], b: [u8], from: Int) {
  require leb128.end(a, from) > 0
  decreases max(10 - from, 0)
  claim leb128.end(a + b, from) == leb128.end(a, from)

  if a[from] >= 128 { varint_end_stays(a, b, from + 1) }
}

pub proof fn decoding_undoes_encoding(ticks: [Tick], previous: Tick) {
  require every i in 1..ticks.size { ticks[i - 1] <= ticks[i] }
  require ticks.size == 0 or previous <= ticks[0]
  claim decoding(encoding(ticks, previous), previous) == ticks

  if ticks.first() is some(first) { decoding_undoes_encoding(ticks[1..], first) }
}
