test "a time goes to the nearest tick, and a tie to the later one" {
  expect nearest_ticks([0, 4_999, 5_000, 14_999, 15_000], 100) == [0, 0, 1, 1, 2]
  expect nearest_ticks([16_666, 16_667, 1_000_000], 30) == [0, 1, 30]
}

test "the latest time doesn't overflow at any rate" {
  expect nearest_tick(Int.max_value(), 1) == 9_223_372_036_855
  expect nearest_tick(Int.max_value(), 999_999) == 9_223_362_813_482_738_952
  expect nearest_tick(Int.max_value(), 1_000_000) == Int.max_value()
}

// Rounding each gap of 1.4 ticks down to 1 would put the last cue 400 ticks early.
test "errors don't add up over a long show" {
  times: List<Micros> = List.filled_by(1001, i => i * 14_000)
  expect nearest_ticks(times, 100).last() == 1400
}

test "a tick's time is rounded to the nearest microsecond" {
  expect micros_at(1, 30) == 33_333 and micros_at(2, 30) == 66_667
  expect "{micros_at(nearest_tick(Int.max_value(), 1), 1)}" == "9223372036855000000"
}
