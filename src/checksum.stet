// Corrects a CRC-32 for a change to the first bytes, when the rest are no longer at hand.
must not panic

import crc

const zeros = [u8(0); 1 << 14]

// Takes the CRC-32 of `before` and `rest_size` more bytes, and returns that of `after` and the same
// bytes. A CRC is linear, so the difference is the same as if those bytes were all zeros.
pub fn with_new_start(checksum: u32, before: [u8], after: [u8], rest_size: Size) -> u32 {
  claim every rest: List<u8> {
    if rest.size == rest_size and checksum == crc.crc32_of(0, before + rest) {
      result == crc.crc32_of(0, after + rest)
    }
  }

  claim terminates

  var a = crc.crc32(0, before), b = crc.crc32(0, after), done = 0
  while done < rest_size {
    some_zeros = zeros.first_items(rest_size - done)
    (a, b) = (crc.crc32(a, some_zeros), crc.crc32(b, some_zeros))
    done += some_zeros.size
  }

  checksum ^ a ^ b
}
