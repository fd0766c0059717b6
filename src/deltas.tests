test "the format, worked by hand" {
  expect encode([]) == []
  expect encode([3, 3, 10]) == [3, 0, 7]
  expect encode([1, 301, 302]) == [1, 255, 0xac, 0x02, 1]
}

test "254 is the largest delta that takes one byte" {
  expect encode([254]) == [254]
  expect encode([255]) == [255, 0xff, 0x01]
  expect encode([256]) == [255, 0x80, 0x02]
}

test "the largest delta" {
  expect encode([Int.max_value()]) == [255, 0xff, 0xff, 0xff, 0xff, 0xff, 0xff, 0xff, 0xff, 0x7f]
}
