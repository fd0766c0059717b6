// The format, by way of its plain writer and reader.
import ./plain_table { Table, read, write }
import ./ticks { Micros }

pub fn with_crc(bytes: [u8]) -> List<u8> { concat([bytes, crc.crc32(0, bytes).le_bytes()]) }

test "the format, worked by hand" {
  expect write([], Rate.whole(100)) == ['C', 'U', 'E', 2, 100, 0, 0x18, 0x4b, 0x22, 0x66]
  expect write([0, 1_500, 301_600], Rate.whole(1000))
    == ['C', 'U', 'E', 2, 0xe8, 0x07, 3, 0, 2, 255, 0xac, 0x02, 0x30, 0x2a, 0x8f, 0x88]
}

test "a rate that isn't whole packs to version 3" {
  expect write([0, 1_504_000, 9_000_000], rates.video_30)
    == ['C', 'U', 'E', 3, 0xb0, 0xea, 0x01, 3, 0xe9, 0x07, 0, 0x2d, 0xe1, 0x6d, 0x0d, 0x60, 0xd2]
}

test "version 1 tables still unpack" {
  expect read(['C', 'U', 'E', 1, 25, 0])
    == Table { rate: Rate.whole(25), ticks: [], has_checksum: false }
  expect read(['C', 'U', 'E', 1, 0xe8, 0x07, 3, 0, 2, 255, 0xac, 0x02])
    == Table { rate: Rate.whole(1000), ticks: [0, 2, 302], has_checksum: false }
}

test "each unpacked tick is within half a tick of its time" (
  unsorted: List<Micros>,
  whole: WholeRate,
  other: Rate,
) {
  rate = each(Rate.whole(whole), other)
  times = unsorted.sorted()
  unpacked = read(write(times, rate))
  expect unpacked.rate == rate and unpacked.ticks.size == times.size
  for i, tick in unpacked.ticks {
    half = 500_000 * rate.denominator
    expect -half < i128(tick) * 2 * half - i128(times[i]) * rate.numerator <= half
  }
}

test "a table that's cut short anywhere is refused" (
  unsorted: List<Micros>,
  whole: WholeRate,
  other: Rate,
) {
  rate = each(Rate.whole(whole), other)
  var bytes = write(unsorted.sorted(), rate)
  for size in 0..bytes.size { expect read(bytes[..size]) fails _ }

  if not rate.is_whole() { return }  // Only a whole rate has a version 1 form.
  bytes[3] = 1
  for size in 0..bytes.size - checksum_size { expect read(bytes[..size]) fails _ }
}

test "a table with any one byte changed to any other value is refused" {
  // The last two denominators have a byte that's the escape, were it read as a delta.
  rate = each(Rate.whole(100), rates.video_30, Rate.reduced(256, 255), Rate.reduced(32_641, 32_640))
  table = write(each<List<Micros>>([], [0, 1_504_000, 9_000_000]), rate)
  for at in 0..table.size {
    for flipped_bits in 1..=255 {
      var changed = copy table
      changed[at] ^= u8(flipped_bits)
      expect read(changed) fails _
    }
  }
}

test "a failure says what's wrong" {
  expect read("0\n1500\n") fails :not_a_table
  expect read(['C', 'U', 'E', 0, 25, 0]) fails :not_a_table
  expect read(with_crc(['C', 'U', 'E', 4, 25, 0])) fails :not_a_table
  expect read(['C', 'U', 'E', 1, 25]) fails :bad_header
  expect read(['C', 'U', 'E', 1, 0, 0]) fails :bad_header
  expect read(['C', 'U', 'E', 1, 0xc1, 0x84, 0x3d, 0]) fails :bad_header  // 1,000,001
  expect read(['C', 'U', 'E', 1, 25, 2, 9, 255]) fails :bad_delta(2)
  expect read(['C', 'U', 'E', 1, 25, 2, 9]) fails :wrong_count(2, 1)
  expect read(['C', 'U', 'E', 1, 25, 1, 9, 9]) fails :wrong_count(1, 2)
}

test "a checksum that's missing or wrong is damage" {
  expect read(['C', 'U', 'E', 2, 100, 0, 0x18, 0x4b, 0x22, 0x66]).ticks == []
  expect read(['C', 'U', 'E', 2, 100, 0, 0x66, 0x22, 0x4b, 0x18]) fails :wrong_checksum
  expect read(['C', 'U', 'E', 2, 100, 0, 0x18, 0x4b, 0x22]) fails :missing_checksum
  expect read(['C', 'U', 'E', 2, 100, 0]) fails :missing_checksum
}

test "a right checksum excuses nothing" {
  expect read(with_crc(['C', 'U', 'E', 2, 0, 0])) fails :bad_header
  expect read(with_crc(['C', 'U', 'E', 2, 0xc1, 0x84, 0x3d, 0])) fails :bad_header
  expect read(with_crc(['C', 'U', 'E', 2, 25, 2, 9])) fails :wrong_count(2, 1)
  expect read(with_crc(['C', 'U', 'E', 2, 25, 1, 9, 9])) fails :wrong_count(1, 2)
  expect read(with_crc(with_crc(['C', 'U', 'E', 2, 25, 0]))) fails _

  // Neither the header nor a delta may borrow the checksum's bytes.
  expect read(with_crc(['C', 'U', 'E', 2, 25])) fails :missing_checksum
  expect read(with_crc(['C', 'U', 'E', 2, 25, 2, 9, 255])) fails :bad_delta(2)
}

fn empty_version_3(numerator: u64, denominator: u64) -> List<u8> {
  var bytes = version_3.list()
  for number in [numerator, 0, denominator] { leb128.put(edit bytes, number) }
  with_crc(bytes)
}

test "a fraction that pack wouldn't write is damage" {
  expect read(empty_version_3(25, 2)).rate == Rate.reduced(25, 2)
  (numerator, denominator) = each<(u64, u64)>(
    (60, 2),
    (6, 4),
    (25, 1),
    (1, 1),
    (2, 2),
    (2, 3),
    (25, 0),
    (0, 1),
    (1_000_001, 2),
    (25, (1 << 32) + 2),
  )
  expect read(empty_version_3(numerator, denominator)) fails :bad_header
}

test "a right checksum excuses nothing in version 3" {
  expect read(with_crc(['C', 'U', 'E', 3, 25, 2, 2, 9])) fails :wrong_count(2, 1)
  expect read(with_crc(['C', 'U', 'E', 3, 25, 1, 2, 9, 9])) fails :wrong_count(1, 2)
  expect read(with_crc(['C', 'U', 'E', 3, 25, 2, 2, 9, 255])) fails :bad_delta(2)
  expect read(with_crc(['C', 'U', 'E', 3, 25, 0])) fails _
}
