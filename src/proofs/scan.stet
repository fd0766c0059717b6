// Why the fast readers of deltas are right.
part of scan

spec data Totals { cues: Int, sum: Int }

// The count and the sum of the deltas, however large, or none if one is cut short.
spec fn totals(bytes: [u8]) -> Totals? {
  decreases bytes.size
  claim if result is some(found) { found.cues >= 0 and found.sum >= 0 }

  if bytes.size == 0 { return Totals { cues: 0, sum: 0 } }
  if first_size(bytes) == 0 { return none }
  plus(totals(bytes[first_size(bytes)..]), 1, first_delta(bytes))
}

spec fn plus(others: Totals?, cues: Int, sum: Int) -> Totals? {
  found = try others
  Totals { cues: found.cues + cues, sum: found.sum + sum }
}

proof fn totals_match(bytes: [u8], previous: Int) {
  require 0 <= previous <= Int.max_value()
  decreases bytes.size
  claim if decoding(bytes, previous) is some(ticks) {
    totals(bytes) == some(Totals { cues: ticks.size, sum: (ticks.last() else previous) - previous })
  } else {
    totals(bytes) is none
      or (totals(bytes) is some(found) and previous + found.sum > Int.max_value())
  }

  tick = previous + first_delta(bytes)
  if first_size(bytes) > 0 and tick <= Int.max_value() {
    totals_match(bytes[first_size(bytes)..], tick)
  }
}

// Whether the count and the sum are right, but for taking each byte from `at` on for a small delta.
spec fn is_corrected(bytes: [u8], at: Int, cues: Int, sum: Int) -> Bool {
  require 0 <= at <= bytes.size

  totals(bytes) == plus(totals(bytes[at..]), cues - (bytes.size - at), sum - bytes[at..].sum())
}

proof fn small_deltas_add_up(bytes: [u8], from: Int, to: Int) {
  require 0 <= from <= to <= bytes.size, every k in from..to { bytes[k] != escape }
  decreases to - from
  claim totals(bytes[from..]) == plus(totals(bytes[to..]), to - from, bytes[from..to].sum())

  if from < to { small_deltas_add_up(bytes, from + 1, to) }
}

proof fn wide_delta_adds_up(bytes: [u8], at: Int) {
  require 0 <= at < bytes.size, bytes[at] == escape

  spec size = leb128.end(bytes[at + 1..], 0)
  claim totals(bytes[at..])
    == if size == 0 {
      none
    } else {
      plus(totals(bytes[at + 1 + size..]), 1, Int(leb128.first(bytes[at + 1..])))
    }
}

proof fn one_more_delta(bytes: [u8], at: Int, previous: Int) {
  require 0 <= at < bytes.size, previous >= 0

  spec size = first_size(bytes[at..])
  claim if decoding(bytes[..at], previous) is some(ticks) and size > 0 {
    tick = (ticks.last() else previous) + first_delta(bytes[at..])
    if tick <= Int.max_value() {
      decoding(bytes[..at + size], previous) == some(ticks + [tick])
    }
  }

  if size > 0 {
    deltas.first_delta_survives(bytes[at..], size)
    deltas.decodings_join(bytes[..at], bytes[at..][..size], previous)
  }
}

// No cut splits a delta, unless the bytes are damaged.
pub proof fn cut_splits_no_delta(bytes: [u8], end: Int, cut: Int, previous: Int) {
  require is_cut_before(bytes, end, cut), decoding(bytes, previous) is not none
  decreases bytes.size
  claim decoding(bytes[..cut], previous) is not none

  size = first_size(bytes)
  if cut > 0 {
    if bytes[0] == escape { varint_ends_at_low_byte(bytes[1..], 0) }
    deltas.first_delta_survives(bytes, cut)
    cut_splits_no_delta(bytes[size..], end - size, cut - size, previous + first_delta(bytes))
  }
}

proof fn varint_ends_at_low_byte(bytes: [u8], from: Int) {
  spec end = leb128.end(bytes, from)

  require end > 0
  decreases max(10 - from, 0)

  claim bytes[end - 1] < 128 and every k in from..end - 1 { bytes[k] >= 128 }

  if bytes[from] >= 128 { varint_ends_at_low_byte(bytes, from + 1) }
}

// If a varint is taken for deltas, it adds at least one, and swallows none of those that follow.
pub proof fn varint_adds_deltas(varint: [u8], body: [u8], more: [u8]) {
  spec bytes = varint + (body + more)

  require varint.size > 0, leb128.end(bytes, 0) == varint.size

  claim if decoding(body, 0) is some(ticks) and decoding(bytes, 0) is some(all) {
    all.size > ticks.size
  }

  if decoding(bytes, 0) is not none {
    varint_ends_at_low_byte(bytes, 0)
    cut_splits_no_delta(bytes, varint.size, varint.size, 0)
    deltas.decodings_join(varint, body + more, 0)
    if decoding(varint, 0) is some(first) { no_delta_is_lost(body, more, 0, first.last() else 0) }
  }
}

// Whatever follows them, and whichever tick they count from, whole deltas are each a cue.
proof fn no_delta_is_lost(body: [u8], more: [u8], previous: Int, other: Int) {
  decreases body.size
  claim if decoding(body, previous) is some(ticks) and decoding(body + more, other) is some(all) {
    all.size >= ticks.size
  }

  if first_size(body) > 0 {
    deltas.first_delta_stays(body, more)
    delta = first_delta(body)
    no_delta_is_lost(body[first_size(body)..], more, previous + delta, other + delta)
  }
}

// Deltas that are damaged after the tick 0 are damaged after any other.
pub proof fn damage_stays(a: [u8], b: [u8]) {
  claim if decoding(a, 0) is not none and decoding(b, 0) is none { decoding(a + b, 0) is none }

  deltas.decodings_join(a, b, 0)
  totals_match(b, 0)
}
