import sim

fn lines_of(ticks: [Tick], rate: Rate) -> List<u8> {
  var out = List<u8>()
  put_lines(edit out, ticks, Format { rate })
  out
}

fn expect_plain_lines(ticks: [Tick], rate: Rate) {
  expect lines_of(ticks, rate) == ticks.flat_map(tick => line(tick, Format { rate }).into_bytes())
}

test "lines, worked by hand" {
  expect lines_of([0, 1, 2, 3000, 100_000_001], Rate.whole(30))
    == "0\t0\n1\t33333\n2\t66667\n3000\t100000000\n100000001\t3333333366667\n".bytes
}

test "ticks on both sides of each new digit, in either column" {
  rate = each(1, 2, 3, 30, 1000, 44_100, 524_287, 524_288, 999_999, 1_000_000)
  edges = List.filled_by(19, digits => [
    10.pow(digits),
    10.pow(digits) / 1_000_000 * rate,
    10.pow(min(digits, 6)) * rate / 1_000_000,
  ])
  ticks = edges.flat_map(
    three => three[..].flat_map(edge => List.filled_by(5, i => max(edge - 2 + i, 0)))
  )
  expect_plain_lines(ticks.sorted().map(tick => Tick(tick)) + [Int.max_value()], Rate.whole(rate))
}

test "a long run of lines, which has to grow the output" {
  expect_plain_lines(List.filled_by(1000, i => 99_950_000 + 97 * i), Rate.whole(each(7, 1000)))
}

test "any show at any rate" (whole: WholeRate, other: Rate, size: u8) {
  rate = each(Rate.whole(whole), other)
  var tick = Sim.below(10.pow(Sim.below(19)))
  ticks = List.filled_by(size, _ => {
    tick += Sim.below(sim.one_of([2, 255, 60 * rate.numerator]))
    Tick(tick)
  })

  expect_plain_lines(ticks, rate)
}
