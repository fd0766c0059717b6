import sim

test "a tally, worked by hand" {
  expect tally([]) == Tally {}
  expect tally([1, 255, 0xac, 0x02, 1]) == Tally { cues: 3, last_tick: 302 }
  expect tally([255, 0xff, 0xff, 0x01, 254]) == Tally { cues: 2, last_tick: 32_767 + 254 }
  expect tally([7, 255, 0xac]) is none
}

test "a wide delta of each size, at each place in a block" {
  for position in 0..70 {
    for bits in [8, 14, 15, 21, 22, 28, 29, 62] {
      var bytes = List.filled(position, u8(200))
      deltas.put_delta(edit bytes, (1 << bits) - 1)
      bytes.extend([254, 254, 0])
      expect tally(bytes)
        == Tally { cues: position + 4, last_tick: 200 * position + 507 + (1 << bits) }
    }
  }
}

test "the largest tick is accepted, and none past it" {
  largest = deltas.encode([Int.max_value()])
  expect tally(largest + [0]) == Tally { cues: 2, last_tick: Int.max_value() }
  expect tally(largest + [1]) is none
  expect tally(largest + [255, 1]) is none
}

test "any bytes get the plain version's tally" (size: u8) {
  bytes = any_bytes(size)
  expect tally(bytes) == plain_tally(bytes)
}

fn any_bytes(size: Size) -> List<u8> {
  high_in_8 = Sim.below(9)
  List.filled_by(size, _ => {
    sim.one_of<u8>(if Sim.below(8) < high_in_8 { [128, 200, 254, 255] } else { [0, 1, 127] })
  })
}

test "decoding stops where the plain decoder fails" (size: u8) {
  bytes = any_bytes(size)
  var ticks = List<Tick>()
  used = decode_some(edit ticks, bytes, 0)
  expect ticks == deltas.decode(bytes[..used])
  if used < bytes.size {
    expect deltas.decode(bytes) fails deltas.BadDelta { cue: ticks.size + 1 }
  }
}

test "a table that's cut where a delta starts has the same tally" (size: u8) {
  bytes = any_bytes(size % 64)
  for end in 0..=bytes.size {
    cut = delta_start_near_end(bytes[..end])
    joined = if tally(bytes[..cut]) is some(before) {
      tally(bytes[cut..])?.after(before)
    } else {
      none
    }

    expect joined == tally(bytes)
  }
}
