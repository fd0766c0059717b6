test "a time goes to the nearest tick, and a tie to the later one" {
  expect nearest_ticks([0, 4_999, 5_000, 14_999, 15_000], Timing { rate: Rate.whole(100) })
    == [0, 0, 1, 1, 2]
  expect nearest_ticks([16_666, 16_667, 1_000_000], Timing { rate: Rate.whole(30) }) == [0, 1, 30]
}

test "the latest time doesn't overflow at any rate" {
  expect nearest_tick(Int.max_value(), Rate.whole(1)) == 9_223_372_036_855
  expect nearest_tick(Int.max_value(), Rate.whole(999_999)) == 9_223_362_813_482_738_952
  expect nearest_tick(Int.max_value(), Rate.whole(1_000_000)) == Int.max_value()
}

// Rounding each gap of 1.4 ticks down to 1 would put the last cue 400 ticks early.
test "errors don't add up over a long show" {
  times: List<Micros> = List.filled_by(1001, i => i * 14_000)
  expect nearest_ticks(times, Timing { rate: Rate.whole(100) }).last() == 1400
}

test "a tick's time is rounded to the nearest microsecond" {
  expect micros_at(1, Rate.whole(30)) == 33_333 and micros_at(2, Rate.whole(30)) == 66_667
  expect "{micros_at(nearest_tick(Int.max_value(), Rate.whole(1)), Rate.whole(1))}"
    == "9223372036855000000"
}

// These times are at ties or just beside them, and the last ones are near the floats' limit.
test "the fast version rounds ties and near ties as the plain one does" (
  rate: WholeRate,
  start: u32,
) {
  base = Int(start) * micros_per_second
  times = List
    .filled_by(48, i => {
      tick = (max_float_ticks - 3) / 15 * (i / 3)
      Micros(base + (2 * tick + 1) * 500_000 / rate + i % 3)
    })
    .sorted()

  timing = Timing { rate: Rate.whole(rate) }
  expect fast_nearest_ticks(times, timing) == nearest_ticks(times, timing)
}

test "the fast version takes times that floats can't hold" {
  rate = each(1, 1000, 999_999, 1_000_000)
  (last, gap) = (each(1 << 61, Int.max_value()), each(1, 499_999, (1 << 50) + 1))
  times: List<Micros> = List.filled_by(40, i => last - (39 - i) * gap)
  timing = Timing { rate: Rate.whole(rate) }
  expect fast_nearest_ticks(times, timing) == nearest_ticks(times, timing)
}

test "a fractional rate is exact, and its ties go later too" {
  expect nearest_ticks([50_049, 50_050, 10_800_000_000], Timing { rate: rates.video_30 })
    == [1, 2, 323_676]
  expect micros_at(1, rates.video_30) == 33_367 and micros_at(2, rates.video_30) == 66_733
  expect micros_at(1, Rate.reduced(128, 3)) == 23_438  // 23,437.5
}

test "the latest time doesn't overflow at a fractional rate" {
  expect nearest_tick(Int.max_value(), rates.video_60) == 552_849_472_738_548
  expect nearest_tick(Int.max_value(), Rate.reduced(1_000_000, 999_999)) == 9_223_381_260_236
  expect "{micros_at(Int.max_value(), Rate.reduced(1_000_000, 999_999))}"
    == "9223362813482738952224193"
}

// Adding the delay's own tick, which is 0 and then 1, would put the second cue 0.8 of a tick out.
test "a delayed cue is rounded from the time when it's due" {
  expect nearest_ticks([0, 4_000], Timing { rate: Rate.whole(100), delay: 4_000 }) == [0, 1]
  expect nearest_ticks([0, 6_000], Timing { rate: Rate.whole(100), delay: 6_000 }) == [1, 1]
  expect nearest_ticks([0, 1], Timing { rate: rates.video_30, delay: 50_049 }) == [1, 2]
}

test "the fast version rounds a delayed time as if it had been listed" {
  rate = each(Rate.whole(1), Rate.whole(1000), Rate.whole(1_000_000), rates.video_30)
  gap = each(1, 250, 499_999, (1 << 50) + 1)
  delay = each(1, 499_980, 999_999, 3_600_000_000, 1 << 61, Int.max_value() - 39 * gap)
  times: List<Micros> = List.filled_by(40, i => i * gap)
  expect fast_nearest_ticks(times, Timing { rate, delay })
    == nearest_ticks(times.map(time => time + delay), Timing { rate })
}
