fn shown(text: Str) -> Text? { "{try Rate.read(text)}" }

test "a whole rate is read as it's written" {
  expect shown("1") == "1" and shown("1000000") == "1000000"
  expect shown("025") == "25" and shown("+25") == "25"
}

test "a fraction is reduced to lowest terms" {
  expect shown("25/2") == "25/2" and shown("150/12") == "25/2"
  expect shown("50/2") == "25" and shown("25/1") == "25" and shown("1000000/1000000") == "1"
  expect shown("1000000/999999") == "1000000/999999"
}

test "the video rates have names" {
  expect shown("23.976") == "24000/1001"
  expect shown("29.97") == "30000/1001"
  expect shown("59.94") == "60000/1001"
  expect Rate.read("60000/2002") == video_30
}

test "any other decimal is refused" {
  expect Rate.read(each("12.5", "25.0", "29.970", "029.97", "+29.97", "23.98", ".5", "1e3")) is none
}

test "a number that's missing or out of range is refused, even if it would reduce" {
  expect Rate.read(each("", "0", "-25", "1000001", "/", "25/", "/2", "0/1", "1/0", "0/0")) is none
  expect Rate.read(each("1/2", "2000000/2", "2000000/2000000", "99999999999999999999/3")) is none
  expect Rate.read(each("-25/-2", "25/+2", "25 / 2", "50/2/1", "12.5/1", "29.97/1")) is none
}

test "a rate reads back from its text" (rate: Rate) { expect Rate.read("{rate}") == rate }
