test "the format, worked by hand" {
  expect pack([], 100) == ['C', 'U', 'E', 2, 100, 0, 0x18, 0x4b, 0x22, 0x66]
  expect pack([0, 1_500, 301_600], 1000)
    == ['C', 'U', 'E', 2, 0xe8, 0x07, 3, 0, 2, 255, 0xac, 0x02, 0x30, 0x2a, 0x8f, 0x88]
}

test "version 1 tables still unpack" {
  expect unpack(['C', 'U', 'E', 1, 25, 0]) == Table { rate: 25, ticks: [], has_checksum: false }
  expect unpack(['C', 'U', 'E', 1, 0xe8, 0x07, 3, 0, 2, 255, 0xac, 0x02])
    == Table { rate: 1000, ticks: [0, 2, 302], has_checksum: false }
}

test "each unpacked tick is within half a tick of its time" (unsorted: List<Micros>, rate: Rate) {
  times = unsorted.sorted()
  unpacked = unpack(pack(times, rate))
  expect unpacked.rate == rate and unpacked.ticks.size == times.size
  for i, tick in unpacked.ticks {
    expect -500_000 < i128(tick) * 1_000_000 - i128(times[i]) * rate <= 500_000
  }
}

test "a table that's cut short anywhere is refused" (unsorted: List<Micros>, rate: Rate) {
  var bytes = pack(unsorted.sorted(), rate)
  for size in 0..bytes.size { expect unpack(bytes[..size]) fails _ }

  bytes[3] = 1
  for size in 0..bytes.size - checksum_size { expect unpack(bytes[..size]) fails _ }
}

test "a table with any one byte changed to any other value is refused" {
  table = pack(each<List<Micros>>([], [0, 1_504_000, 9_000_000]), 100)
  for at in 0..table.size {
    for flipped_bits in 1..=255 {
      var changed = copy table
      changed[at] ^= u8(flipped_bits)
      expect unpack(changed) fails _
    }
  }
}

test "a failure says what's wrong" {
  expect unpack("0\n1500\n") fails :not_a_table
  expect unpack(['C', 'U', 'E', 0, 25, 0]) fails :not_a_table
  expect unpack(with_crc(['C', 'U', 'E', 3, 25, 0])) fails :not_a_table
  expect unpack(['C', 'U', 'E', 1, 25]) fails :bad_header
  expect unpack(['C', 'U', 'E', 1, 0, 0]) fails :bad_header
  expect unpack(['C', 'U', 'E', 1, 0xc1, 0x84, 0x3d, 0]) fails :bad_header  // 1,000,001
  expect unpack(['C', 'U', 'E', 1, 25, 2, 9, 255]) fails :bad_delta(2)
  expect unpack(['C', 'U', 'E', 1, 25, 2, 9]) fails :wrong_count(2, 1)
  expect unpack(['C', 'U', 'E', 1, 25, 1, 9, 9]) fails :wrong_count(1, 2)
}

fn with_crc(bytes: [u8]) -> List<u8> { concat([bytes, crc.crc32(0, bytes).le_bytes()]) }

test "a checksum that's missing or wrong is damage" {
  expect unpack(['C', 'U', 'E', 2, 100, 0, 0x18, 0x4b, 0x22, 0x66]).ticks == []
  expect unpack(['C', 'U', 'E', 2, 100, 0, 0x66, 0x22, 0x4b, 0x18]) fails :wrong_checksum
  expect unpack(['C', 'U', 'E', 2, 100, 0, 0x18, 0x4b, 0x22]) fails :missing_checksum
  expect unpack(['C', 'U', 'E', 2, 100, 0]) fails :missing_checksum
}

test "a right checksum excuses nothing" {
  expect unpack(with_crc(['C', 'U', 'E', 2, 0, 0])) fails :bad_header
  expect unpack(with_crc(['C', 'U', 'E', 2, 0xc1, 0x84, 0x3d, 0])) fails :bad_header
  expect unpack(with_crc(['C', 'U', 'E', 2, 25, 2, 9])) fails :wrong_count(2, 1)
  expect unpack(with_crc(['C', 'U', 'E', 2, 25, 1, 9, 9])) fails :wrong_count(1, 2)
  expect unpack(with_crc(with_crc(['C', 'U', 'E', 2, 25, 0]))) fails _

  // Neither the header nor a delta may borrow the checksum's bytes.
  expect unpack(with_crc(['C', 'U', 'E', 2, 25])) fails :missing_checksum
  expect unpack(with_crc(['C', 'U', 'E', 2, 25, 2, 9, 255])) fails :bad_delta(2)
}
