import sim

fn ticks_with_gaps(gaps: [Int]) -> List<Tick> {
  var tick = 0
  gaps.map(gap => {
    tick += gap
    tick
  })
}

fn expect_same_bytes(gaps: [Int]) {
  ticks = ticks_with_gaps(gaps)
  expect encode(ticks) == deltas.encode(ticks)
}

test "tables that end at or near a block's edge" {
  size = each(0, 1, 2, 64, 65, 66, 128, 129, 130)
  expect_same_bytes(List.filled(size, each(0, 254, 255, 1 << 40)))
}

// The low byte of 256 or of 2^32 would pass for a small delta.
test "one long gap in each position" {
  for position in 0..140 {
    for gap in [255, 256, 1 << 32] {
      expect_same_bytes(List.filled_by(140, i => if i == position { gap } else { i }))
    }
  }
}

test "any mix of short and long gaps" (size: u8, long_in_16: u8) {
  expect_same_bytes(List.filled_by(size, _ => {
    is_long = Sim.below(16) < long_in_16 % 17
    if is_long { sim.one_of([255, 256, 16_384, 1 << 50]) } else { Sim.below(255) }
  }))
}
