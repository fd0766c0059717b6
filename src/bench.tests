fn count_long_gaps(long_gaps: Percent) -> Int {
  var rng = random.new(1)
  ticks = Sample.new(2000, long_gaps, edit rng).ticks
  previous = [0] + ticks
  List.filled_by(ticks.size, i => ticks[i] - previous[i]).count(gap => gap >= 255)
}

test "a sample has the share of long gaps that was asked for" {
  expect count_long_gaps(0) == 0
  expect 150 <= count_long_gaps(10) <= 250
  expect count_long_gaps(100) == 2000
}

test "a row gives its figures for one cue" {
  measurement = Measurement {
    size: 1000,
    mean_bytes: 1100.0,
    plain: timing.Case { name: "plain", samples_ns: List.filled(50, 2000.0) },
    bulk: timing.Case { name: "bulk", samples_ns: List.filled(50, 500.0) },
  }

  expect heading() == "        cues     bytes/cue  plain ns/cue   bulk ns/cue  bulk against plain"
  expect measurement.row() == "       1,000          1.10          2.00          0.50  4.00x faster"
}
