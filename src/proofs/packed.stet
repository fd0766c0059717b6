// Why a table reads back, and why a damaged one is refused.
part of packed

// A table holds the rate and the ticks that were packed.
pub proof fn table_reads_back(rate: Rate, ticks: [Tick]) {
  require ticks.size <= Size.largest(), every i in 1..ticks.size { ticks[i - 1] <= ticks[i] }
  claim ticks_of(encoding(rate, ticks)) == some(ticks)
  claim header_of(encoding(rate, ticks))?.rate == some(rate)

  deltas.decoding_undoes_encoding(ticks, 0)
}

// So does one that was packed before there was a checksum.
pub proof fn version_1_table_reads_back(rate: WholeRate, ticks: [Tick]) {
  require ticks.size <= Size.largest(), every i in 1..ticks.size { ticks[i - 1] <= ticks[i] }
  claim ticks_of(version_1_encoding(rate, ticks)) == some(ticks)
  claim header_of(version_1_encoding(rate, ticks))?.rate == some(Rate.whole(rate))

  deltas.decoding_undoes_encoding(ticks, 0)
}

// A version 2 or 3 table with any one byte changed is refused, whoever wrote it.
pub proof fn changed_table_is_refused(table: [u8], at: Int, byte: u8) {
  require table.starts_with("CUE" + [2]) or table.starts_with("CUE" + [3])
  require ticks_of(table) is not none
  require 0 <= at < table.size, byte != table[at]
  claim ticks_of(table.with_item_at(at, byte)) is none

  changed = table.with_item_at(at, byte)
  end = table.size - 4
  if at == 3 and byte == 1 {
    // It now passes for version 1, but the checksum is read as more deltas than the count allows.
    if header_of(table) is some(header) {
      prove changed[4..] == table[4..]
      if table[3] == 2 {
        prove changed[header.size..] == table[header.size..end] + table[end..]
        deltas.decodings_join(table[header.size..end], table[end..], 0)
      } else if header_of(changed) is some(short) {
        // So is the denominator, even if one of its bytes is the escape.
        (denominator, body) = (table[short.size..header.size], table[header.size..end])
        prove changed[short.size..] == denominator + (body + table[end..])
        prove changed[short.size..] == table[short.size..]
        scan.varint_adds_deltas(denominator, body, table[end..])
      }
    }
  } else if at < end {
    // The stored checksum stays, and the one that's worked out changes. Past `end`, it's the
    // reverse.
    crc.crc32_shows_change(0, table[..end], at, byte)
  }
}

// A table that's cut short never passes for a shorter show, whoever wrote it. Read the other way,
// this says that a table with anything added to it is refused too.
pub proof fn cut_table_is_refused(kept: [u8], lost: [u8]) {
  require ticks_of(kept + lost) is not none, lost.size > 0
  claim ticks_of(kept) is none

  if header_of(kept) is some(header) {
    header_stays(kept, lost)
    if body_of(kept, header) is some(body) and body_of(kept + lost, header) is some(whole) {
      deltas.decodings_join(body, whole[body.size..], 0)
    }
  }
}

// The header can be read from the table's first bytes alone.
pub proof fn header_is_at_start(bytes: [u8]) {
  spec start = bytes[..min(max_header_size, bytes.size)]
  claim header_of(start) == header_of(bytes)

  if header_of(start) is not none { header_stays(start, bytes[start.size..]) }
  if header_of(bytes) is not none {
    at = 4 + leb128.end(bytes[4..], 0)
    deltas.varint_survives(bytes[4..], start.size - 4)
    deltas.varint_survives(bytes[at..], start.size - at)
    next = at + leb128.end(bytes[at..], 0)
    if bytes[3] == 3 { deltas.varint_survives(bytes[next..], start.size - next) }
  }
}

// What follows a whole header makes no difference to it.
pub proof fn header_stays(a: [u8], b: [u8]) {
  require header_of(a) is not none
  claim header_of(a + b) == header_of(a)

  at = 4 + leb128.end(a[4..], 0)
  deltas.varint_stays(a[4..], b)
  deltas.varint_stays(a[at..], b)
  if a[3] == 3 { deltas.varint_stays(a[at + leb128.end(a[at..], 0)..], b) }
}
