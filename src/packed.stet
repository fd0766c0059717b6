// A packed cue table:
//
//   4 bytes    "CUE" and the format's version, which is 2 for a whole rate and otherwise 3
//   a varint   the rate in ticks per second, or in version 3 its numerator
//   a varint   the number of cues
//   a varint   in version 3 only, the rate's denominator
//   the body   one delta for each cue, as deltas.stet describes
//   4 bytes    the CRC-32 of all that's before them, lowest byte first
//
// Version 1, which has no checksum, is still read. The denominator comes after the count so that a
// version 3 table can't pass for version 1: the count stays, and there are too many deltas for it.
must not panic

part proofs/packed

import crc
import leb128
import ./deltas
import ./rates { Rate, WholeRate }
import ./scan
import ./ticks { Tick }

// A table starts with one of these.
const signature_size = 4
const version_1: [u8; signature_size] = ['C', 'U', 'E', 1]
const version_2: [u8; signature_size] = ['C', 'U', 'E', 2]
const version_3: [u8; signature_size] = ['C', 'U', 'E', 3]

pub const max_header_size = signature_size + 3 * leb128.max_size
pub const checksum_size = 4

pub data Header { rate: Rate, count: u64, size: Size, has_checksum: Bool }

pub type Damage =
  | not_a_table
  | bad_header
  | missing_checksum
  | wrong_checksum
  | bad_delta(cue: Int)
  | wrong_count(stated: u64, found: Size)

Damage is Shown {
  fn text(self) -> LogLine {
    match self {
      :not_a_table => "this isn't a packed cue table of version 1, 2 or 3"
      :bad_header => "the header is cut short, or its rate or count is impossible"
      :missing_checksum => "the table is cut short, and has no room for its checksum"
      :wrong_checksum => "the checksum doesn't match, so the table is damaged or cut short"
      :bad_delta(cue) => "the delta of cue {cue} is cut short or too large"
      :wrong_count(stated, found) =>
        "the header's count of cues is {stated}, but the table has {found}"
    }
  }
}

pub spec fn header_encoding(rate: Rate, count: Int) -> [u8] {
  require count >= 0

  numbers = leb128.encoding(rate.numerator) + leb128.encoding(count)
  if rate.denominator == 1 {
    "CUE" + [2] + numbers
  } else {
    "CUE" + [3] + numbers + leb128.encoding(rate.denominator)
  }
}

pub spec fn with_checksum(bytes: [u8]) -> [u8] { bytes + crc.crc32_of(0, bytes).le_bytes() }

// The bytes of a table.
pub spec fn encoding(rate: Rate, ticks: [Tick]) -> [u8] {
  with_checksum(header_encoding(rate, ticks.size) + deltas.encoding(ticks, 0))
}

// The bytes that `pack` wrote before there was a checksum.
pub spec fn version_1_encoding(rate: WholeRate, ticks: [Tick]) -> [u8] {
  "CUE" + [1] + leb128.encoding(rate) + leb128.encoding(ticks.size) + deltas.encoding(ticks, 0)
}

// The header that the bytes start with, or none if it's damaged.
pub spec fn header_of(bytes: [u8]) -> Header? {
  claim if result is some(header) { header.size <= min(bytes.size, max_header_size) }

  if bytes.size < 4 or not bytes.starts_with("CUE") or not 1 <= bytes[3] <= 3 { return none }
  (rate, rate_size) = (leb128.first(bytes[4..]), leb128.end(bytes[4..], 0))
  rest = bytes[4 + rate_size..]
  (count, count_size) = (leb128.first(rest), leb128.end(rest, 0))
  if rate_size == 0 or count_size == 0 or not 1 <= rate <= 1_000_000 { return none }
  size = 4 + rate_size + count_size
  if bytes[3] != 3 {
    return Header { rate: Rate.whole(Int(rate)), count, size, has_checksum: bytes[3] == 2 }
  }

  (denominator, denominator_size) = (leb128.first(bytes[size..]), leb128.end(bytes[size..], 0))
  if denominator_size == 0 or not 2 <= denominator <= rate { return none }
  fraction = try Rate.fractional(Int(rate), Int(denominator))
  Header { rate: fraction, count, size: size + denominator_size, has_checksum: true }
}

// The bytes between the header and any checksum, or none if the checksum is missing or wrong.
pub spec fn body_of(bytes: [u8], header: Header) -> [u8]? {
  end = if header.has_checksum { bytes.size - 4 } else { bytes.size }
  if end < header.size { return none }
  if header.has_checksum and bytes.le32(end) != some(crc.crc32_of(0, bytes[..end])) { return none }
  bytes[header.size..end]
}

// The ticks that a table holds, or none if it's damaged.
pub spec fn ticks_of(bytes: [u8]) -> List<Tick>? {
  header = try header_of(bytes)
  ticks = try deltas.decoding(try body_of(bytes, header), 0)
  if ticks.size == header.count { ticks } else { none }
}

pub fn header_bytes(rate: Rate, count: Size) -> List<u8> {
  claim result == header_encoding(rate, count)

  var out = List<u8>()
  out.extend(if rate.is_whole() { version_2 } else { version_3 })
  leb128.put(edit out, u64(rate.numerator))
  leb128.put(edit out, u64(count))
  if not rate.is_whole() { leb128.put(edit out, u64(rate.denominator)) }
  out
}

pub fn read_header(bytes: [u8]) -> Header fails Damage {
  claim if succeeds { result.size <= bytes.size }

  claim succeeds == (header_of(bytes) is not none)
  claim if succeeds { header_of(bytes) == some(result) }

  has_denominator = bytes.starts_with(version_3)
  has_checksum = has_denominator or bytes.starts_with(version_2)
  if not has_checksum and not bytes.starts_with(version_1) { fail :not_a_table }
  var at = signature_size
  stated_numerator = leb128.read(bytes, edit at) else fail :bad_header
  numerator = WholeRate.of(stated_numerator) else fail :bad_header
  count = leb128.read(bytes, edit at) else fail :bad_header
  if not has_denominator {
    return Header { rate: Rate.whole(numerator), count, size: at, has_checksum }
  }

  stated_denominator = leb128.read(bytes, edit at) else fail :bad_header
  denominator = WholeRate.of(stated_denominator) else fail :bad_header
  rate = Rate.fractional(numerator, denominator) else fail :bad_header
  Header { rate, count, size: at, has_checksum }
}

// Where the deltas end and any checksum starts, in a table of this size.
pub fn Header.body_end(self, table_size: Size) -> Size fails Damage {
  if not @has_checksum { return table_size }
  if table_size - checksum_size < @size { fail :missing_checksum }
  table_size - checksum_size
}
