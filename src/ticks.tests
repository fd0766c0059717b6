test "a time goes to the nearest tick, and a tie to the later one" {
  expect nearest_ticks([0, 4_999, 5_000, 14_999, 15_000], 100) == [0, 0, 1, 1, 2]
  expect nearest_ticks([16_666, 16_667, 1_000_000], 30) == [0, 1, 30]
}

test "the latest time doesn't overflow at any rate" {
  expect nearest_tick(Int.max_value(), 1) == 9_223_372_036_855
  expect nearest_tick(Int.max_value(), 999_999) == 9_223_362_813_482_738_952
  expect nearest_tick(Int.max_value(), 1_000_000) == Int.max_value()
}

// Rounding each gap of 1.4 ticks down to 1 would put the last cue 400 ticks early.
test "errors don't add up over a long show" {
  times: List<Micros> = List.filled_by(1001, i => i * 14_000)
  expect nearest_ticks(times, 100).last() == 1400
}

test "a tick's time is rounded to the nearest microsecond" {
  expect micros_at(1, 30) == 33_333 and micros_at(2, 30) == 66_667
  expect "{micros_at(nearest_tick(Int.max_value(), 1), 1)}" == "9223372036855000000"
}

// These times are at ties or just beside them, and the last ones are near the floats' limit.
test "the fast version rounds ties and near ties as the plain one does" (rate: Rate, start: u32) {
  base = Int(start) * micros_per_second
  times = List
    .filled_by(48, i => {
      tick = (max_float_ticks - 3) / 15 * (i / 3)
      Micros(base + (2 * tick + 1) * 500_000 / rate + i % 3)
    })
    .sorted()

  expect fast_nearest_ticks(times, rate) == nearest_ticks(times, rate)
}

test "the fast version takes times that floats can't hold" {
  rate = each(1, 1000, 999_999, 1_000_000)
  (last, gap) = (each(1 << 61, Int.max_value()), each(1, 499_999, (1 << 50) + 1))
  times: List<Micros> = List.filled_by(40, i => last - (39 - i) * gap)
  expect fast_nearest_ticks(times, rate) == nearest_ticks(times, rate)
}
