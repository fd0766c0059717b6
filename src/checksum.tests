import random

test "a corrected checksum is that of the new bytes" (before: List<u8>, after: List<u8>) {
  var rng = random.new(1)
  size = each(0, 1, 200, zeros.size - 1, zeros.size, 2 * zeros.size + 1)
  rest = List.filled_by(size, _ => u8(rng.below(256)))
  expect with_new_start(crc.crc32(0, before + rest), before, after, size, proof_only(rest))
    == crc.crc32(0, after + rest)
}
