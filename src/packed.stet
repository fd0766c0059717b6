// A packed cue table:
//
//   4 bytes    "CUE" and the format's version, which is 2 for a whole rate and otherwise 3
//   a varint   the rate in ticks per second, or in version 3 its numerator
//   a varint   the number of cues
//   a varint   in version 3 only, the rate's denominator
//   the body   one delta for each cue, as deltas.stet describes
//   4 bytes    the CRC-32 of all that's before them, lowest byte first
//
// Version 1, which has no checksum, is still read. The denominator comes after the count so that a
// version 3 table can't pass for version 1: the count stays, and there are too many deltas for it.
//
// `pack` and `unpack` here are the plain versions, which hold a whole table. The commands work in
// pieces. Both are proved to follow `encoding` and `ticks_of`, and the tests compare the two.
must not panic

import crc
import leb128
import ./bulk
import ./deltas
import ./rates { Rate, WholeRate }
import ./scan
import ./ticks { Micros, Tick, Timing, nearest_ticks }

const version_1: [u8; 4] = ['C', 'U', 'E', 1]
const version_2: [u8; 4] = ['C', 'U', 'E', 2]
const version_3: [u8; 4] = ['C', 'U', 'E', 3]

pub const max_header_size = version_3.size + 3 * leb128.max_size
pub const checksum_size = 4

pub data Header { rate: Rate, count: u64, size: Size, has_checksum: Bool }

pub data Table { rate: Rate, ticks: List<Tick>, has_checksum: Bool }

pub type Damage =
  | not_a_table
  | bad_header
  | missing_checksum
  | wrong_checksum
  | bad_delta(cue: Int)
  | wrong_count(stated: u64, found: Size)

Damage is Shown {
  fn text(self) -> LogLine {
    match self {
      :not_a_table => "this isn't a packed cue table of version 1, 2 or 3"
      :bad_header => "the header is cut short, or its rate or count is impossible"
      :missing_checksum => "the table is cut short, and has no room for its checksum"
      :wrong_checksum => "the checksum doesn't match, so the table is damaged or cut short"
      :bad_delta(cue) => "the delta of cue {cue} is cut short or too large"
      :wrong_count(stated, found) =>
        "the header's count of cues is {stated}, but the table has {found}"
    }
  }
}

pub spec fn header_encoding(rate: Rate, count: Int) -> [u8] {
  require count >= 0

  numbers = leb128.encoding(rate.numerator) + leb128.encoding(count)
  if rate.denominator == 1 {
    "CUE" + [2] + numbers
  } else {
    "CUE" + [3] + numbers + leb128.encoding(rate.denominator)
  }
}

pub spec fn with_checksum(bytes: [u8]) -> [u8] { bytes + crc.crc32_of(0, bytes).le_bytes() }

// The bytes of a table.
pub spec fn encoding(rate: Rate, ticks: [Tick]) -> [u8] {
  with_checksum(header_encoding(rate, ticks.size) + deltas.encoding(ticks, 0))
}

// The bytes that `pack` wrote before there was a checksum.
pub spec fn version_1_encoding(rate: WholeRate, ticks: [Tick]) -> [u8] {
  "CUE" + [1] + leb128.encoding(rate) + leb128.encoding(ticks.size) + deltas.encoding(ticks, 0)
}

// The header that the bytes start with, or none if it's damaged.
pub spec fn header_of(bytes: [u8]) -> Header? {
  claim if result is some(header) { header.size <= min(bytes.size, max_header_size) }

  if bytes.size < 4 or not bytes.starts_with("CUE") or not 1 <= bytes[3] <= 3 { return none }
  (rate, rate_size) = (leb128.first(bytes[4..]), leb128.end(bytes[4..], 0))
  rest = bytes[4 + rate_size..]
  (count, count_size) = (leb128.first(rest), leb128.end(rest, 0))
  if rate_size == 0 or count_size == 0 or not 1 <= rate <= 1_000_000 { return none }
  size = 4 + rate_size + count_size
  if bytes[3] != 3 {
    return Header { rate: Rate.whole(Int(rate)), count, size, has_checksum: bytes[3] == 2 }
  }

  (denominator, denominator_size) = (leb128.first(bytes[size..]), leb128.end(bytes[size..], 0))
  if denominator_size == 0 or not 2 <= denominator <= rate { return none }
  fraction = try Rate.fractional(Int(rate), Int(denominator))
  Header { rate: fraction, count, size: size + denominator_size, has_checksum: true }
}

// The bytes between the header and any checksum, or none if the checksum is missing or wrong.
pub spec fn body_of(bytes: [u8], header: Header) -> [u8]? {
  end = if header.has_checksum { bytes.size - 4 } else { bytes.size }
  if end < header.size { return none }
  if header.has_checksum and bytes.le32(end) != some(crc.crc32_of(0, bytes[..end])) { return none }
  bytes[header.size..end]
}

// The ticks that a table holds, or none if it's damaged.
pub spec fn ticks_of(bytes: [u8]) -> List<Tick>? {
  header = try header_of(bytes)
  ticks = try deltas.decoding(try body_of(bytes, header), 0)
  if ticks.size == header.count { ticks } else { none }
}

pub fn pack(times: [Micros], rate: Rate) -> List<u8> {
  proved require times.is_sorted()
  claim result == encoding(rate, nearest_ticks(times, Timing { rate }))

  var out = header_bytes(rate, times.size)
  out.append(bulk.encode(nearest_ticks(times, Timing { rate })))
  out.put_le32(crc.crc32(0, out))
  out
}

pub fn header_bytes(rate: Rate, count: Size) -> List<u8> {
  claim result == header_encoding(rate, count)

  var out = List<u8>()
  out.extend(if rate.is_whole() { version_2 } else { version_3 })
  leb128.put(edit out, u64(rate.numerator))
  leb128.put(edit out, u64(count))
  if not rate.is_whole() { leb128.put(edit out, u64(rate.denominator)) }
  out
}

pub fn unpack(bytes: [u8]) -> Table fails Damage {
  claim succeeds == (ticks_of(bytes) is not none)
  claim if succeeds {
    ticks_of(bytes) == some(result.ticks) and header_of(bytes)?.rate == some(result.rate)
  }

  claim every rate: Rate, ticks: List<Tick> {
    if ticks.is_sorted() and bytes == encoding(rate, ticks) {
      succeeds and result.rate == rate and result.ticks == ticks
    }
  }

  header = read_header(bytes)
  end = header.body_end(bytes.size)
  if header.has_checksum and bytes.le32(end) != some(crc.crc32(0, bytes[..end])) {
    fail :wrong_checksum
  }

  ticks = deltas.decode(bytes[header.size..end]) catch e { fail :bad_delta(e.cue) }
  if ticks.size != header.count { fail :wrong_count(header.count, ticks.size) }
  Table { rate: header.rate, ticks, has_checksum: header.has_checksum }
}

pub fn read_header(bytes: [u8]) -> Header fails Damage {
  claim if succeeds { result.size <= bytes.size }

  claim succeeds == (header_of(bytes) is not none)
  claim if succeeds { header_of(bytes) == some(result) }

  has_denominator = bytes.starts_with(version_3)
  has_checksum = has_denominator or bytes.starts_with(version_2)
  if not has_checksum and not bytes.starts_with(version_1) { fail :not_a_table }
  var at = version_2.size
  stated_numerator = leb128.read(bytes, edit at) else fail :bad_header
  numerator = WholeRate.of(stated_numerator) else fail :bad_header
  count = leb128.read(bytes, edit at) else fail :bad_header
  if not has_denominator {
    return Header { rate: Rate.whole(numerator), count, size: at, has_checksum }
  }

  stated_denominator = leb128.read(bytes, edit at) else fail :bad_header
  denominator = WholeRate.of(stated_denominator) else fail :bad_header
  rate = Rate.fractional(numerator, denominator) else fail :bad_header
  Header { rate, count, size: at, has_checksum }
}

// Where the deltas end and any checksum starts, in a table of this size.
pub fn Header.body_end(self, table_size: Size) -> Size fails Damage {
  if not @has_checksum { return table_size }
  if table_size - checksum_size < @size { fail :missing_checksum }
  table_size - checksum_size
}

// A table holds the rate and the ticks that were packed.
pub proof fn table_reads_back(rate: Rate, ticks: [Tick]) {
  require ticks.size <= Size.largest(), every i in 1..ticks.size { ticks[i - 1] <= ticks[i] }
  claim ticks_of(encoding(rate, ticks)) == some(ticks)
  claim header_of(encoding(rate, ticks))?.rate == some(rate)

  deltas.decoding_undoes_encoding(ticks, 0)
}

// So does one that was packed before there was a checksum.
pub proof fn version_1_table_reads_back(rate: WholeRate, ticks: [Tick]) {
  require ticks.size <= Size.largest(), every i in 1..ticks.size { ticks[i - 1] <= ticks[i] }
  claim ticks_of(version_1_encoding(rate, ticks)) == some(ticks)
  claim header_of(version_1_encoding(rate, ticks))?.rate == some(Rate.whole(rate))

  deltas.decoding_undoes_encoding(ticks, 0)
}

// A version 2 or 3 table with any one byte changed is refused, whoever wrote it.
pub proof fn changed_table_is_refused(table: [u8], at: Int, byte: u8) {
  require table.starts_with("CUE" + [2]) or table.starts_with("CUE" + [3])
  require ticks_of(table) is not none
  require 0 <= at < table.size, byte != table[at]
  claim ticks_of(table.with_item_at(at, byte)) is none

  changed = table.with_item_at(at, byte)
  end = table.size - 4
  if at == 3 and byte == 1 {
    // It now passes for version 1, but the checksum is read as more deltas than the count allows.
    if header_of(table) is some(header) {
      prove changed[4..] == table[4..]
      if table[3] == 2 {
        prove changed[header.size..] == table[header.size..end] + table[end..]
        deltas.decodings_join(table[header.size..end], table[end..], 0)
      } else if header_of(changed) is some(short) {
        // So is the denominator, even if one of its bytes is the escape.
        (denominator, body) = (table[short.size..header.size], table[header.size..end])
        prove changed[short.size..] == denominator + (body + table[end..])
        prove changed[short.size..] == table[short.size..]
        scan.varint_adds_deltas(denominator, body, table[end..])
      }
    }
  } else if at < end {
    // The stored checksum stays, and the one that's worked out changes. Past `end`, it's the
    // reverse.
    crc.crc32_shows_change(0, table[..end], at, byte)
  }
}

// A table that's cut short never passes for a shorter show, whoever wrote it. Read the other way,
// this says that a table with anything added to it is refused too.
pub proof fn cut_table_is_refused(kept: [u8], lost: [u8]) {
  require ticks_of(kept + lost) is not none, lost.size > 0
  claim ticks_of(kept) is none

  if header_of(kept) is some(header) {
    header_stays(kept, lost)
    if body_of(kept, header) is some(body) and body_of(kept + lost, header) is some(whole) {
      deltas.decodings_join(body, whole[body.size..], 0)
    }
  }
}

// The header can be read from the table's first bytes alone.
pub proof fn header_is_at_start(bytes: [u8]) {
  spec start = bytes[..min(max_header_size, bytes.size)]
  claim header_of(start) == header_of(bytes)

  if header_of(start) is not none { header_stays(start, bytes[start.size..]) }
  if header_of(bytes) is not none {
    at = 4 + leb128.end(bytes[4..], 0)
    deltas.varint_survives(bytes[4..], start.size - 4)
    deltas.varint_survives(bytes[at..], start.size - at)
    next = at + leb128.end(bytes[at..], 0)
    if bytes[3] == 3 { deltas.varint_survives(bytes[next..], start.size - next) }
  }
}

// What follows a whole header makes no difference to it.
pub proof fn header_stays(a: [u8], b: [u8]) {
  require header_of(a) is not none
  claim header_of(a + b) == header_of(a)

  at = 4 + leb128.end(a[4..], 0)
  deltas.varint_stays(a[4..], b)
  deltas.varint_stays(a[at..], b)
  if a[3] == 3 { deltas.varint_stays(a[at + leb128.end(a[at..], 0)..], b) }
}
