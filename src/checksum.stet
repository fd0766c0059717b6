// Corrects a CRC-32 for a change to the first bytes, when the rest are no longer at hand.
must not panic

import crc

const polynomial: u32 = 0xedb8_8320
const zeros = [u8(0); 1 << 14]

// Takes the CRC-32 of `before` and the rest, and returns that of `after` and the rest. A CRC is
// linear, so the difference between the two is the same as if the rest were all zeros.
pub fn with_new_start(
  checksum: u32,
  before: [u8],
  after: [u8],
  rest_size: Size,
  rest: ProofOnly<List<u8>>,
) -> u32 {
  proved require rest.size == rest_size, checksum == crc.crc32_of(0, before + rest)
  claim result == crc.crc32_of(0, after + rest) by { start_changes(before, after, rest) }
  claim terminates

  var a = crc.crc32(0, before), b = crc.crc32(0, after), done = 0
  while done < rest_size {
    invariant a ^ b == shifted(crc.crc32_of(0, before) ^ crc.crc32_of(0, after), done)

    some_zeros = zeros.first_items(rest_size - done)
    proof difference_ignores_bytes(a, b, some_zeros)
    proof crc.shift_bits_add(
      crc.crc32_of(0, before) ^ crc.crc32_of(0, after),
      polynomial,
      8 * done,
      8 * some_zeros.size,
    )
    (a, b) = (crc.crc32(a, some_zeros), crc.crc32(b, some_zeros))
    done += some_zeros.size
  }

  checksum ^ (a ^ b)
}

// What the difference between two checksums becomes, once each has taken in `size` more bytes.
spec fn shifted(difference: u32, size: Int) -> u32 {
  crc.Crc.shift_bits(difference, polynomial, 8 * size)
}

// The checksums of two texts that end alike differ by their starts' difference, shifted.
proof fn start_changes(before: [u8], after: [u8], rest: [u8]) {
  spec difference = crc.crc32_of(0, before) ^ crc.crc32_of(0, after)
  claim crc.crc32_of(0, after + rest)
    == crc.crc32_of(0, before + rest) ^ shifted(difference, rest.size)

  difference_ignores_bytes(crc.crc32_of(0, before), crc.crc32_of(0, after), rest)
}

// What the bytes are makes no difference to that. Only their number does.
proof fn difference_ignores_bytes(a: u32, b: u32, bytes: [u8]) {
  claim crc.crc32_of(a, bytes) ^ crc.crc32_of(b, bytes) == shifted(a ^ b, bytes.size)

  registers_differ(~a, ~b, bytes, bytes.size)
}

proof fn registers_differ(a: u32, b: u32, bytes: [u8], size: Int) {
  require 0 <= size <= bytes.size
  decreases size
  claim crc.Crc.register_after(a, polynomial, bytes, size)
      ^ crc.Crc.register_after(b, polynomial, bytes, size)
    == shifted(a ^ b, size)

  if size > 0 {
    registers_differ(a, b, bytes, size - 1)
    x = crc.Crc.register_after(a, polynomial, bytes, size - 1)
    y = crc.Crc.register_after(b, polynomial, bytes, size - 1)
    byte = u32(bytes[size - 1])
    crc.shift_bits_xor(x ^ byte, y ^ byte, polynomial, 8)
    crc.shift_bits_add(a ^ b, polynomial, 8 * (size - 1), 8)
  }
}
