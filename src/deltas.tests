test "the format, worked by hand" {
  expect encode([]) == []
  expect encode([3, 3, 10]) == [3, 0, 7]
  expect encode([1, 301, 302]) == [1, 255, 0xac, 0x02, 1]
}

test "254 is the largest delta that takes one byte" {
  expect encode([254]) == [254]
  expect encode([255]) == [255, 0xff, 0x01]
  expect encode([256]) == [255, 0x80, 0x02]
}

test "the largest delta" {
  expect encode([Int.max_value()]) == [255, 0xff, 0xff, 0xff, 0xff, 0xff, 0xff, 0xff, 0xff, 0x7f]
}

test "decoding undoes encoding" (unsorted: List<Tick>) {
  ticks = unsorted.sorted()
  expect decode(encode(ticks)) == ticks
}

test "a wide delta that's cut short is refused" {
  expect decode([7, 255]) fails BadDelta { cue: 2 }
  expect decode([7, 255, 0xac]) fails BadDelta { cue: 2 }
}

test "a tick that would overflow is refused" {
  expect decode(encode([Int.max_value()]) + [1]) fails BadDelta { cue: 2 }
  expect decode([255, 0x80, 0x80, 0x80, 0x80, 0x80, 0x80, 0x80, 0x80, 0x80, 0x01]) fails BadDelta {
    cue: 1,
  }
}

test "a delta that's written wider than it needs is still read" {
  expect decode([255, 7, 255, 0x81, 0x00]) == [7, 8]
}
