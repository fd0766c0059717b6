fn times_of(lines: [Str]) -> List<Micros> {
  var cues = CueList.new()
  for line in lines { cues.add_line(line) }
  cues.times
}

test "comments, blank lines and spaces are skipped" {
  expect times_of(["# Act 1", "", "0", " \t", "\t1500  # house to half", "1500#with it"])
    == [0, 1500, 1500]
}

test "any list that's in order is read as it's written" (unsorted: List<Micros>) {
  lines = unsorted.sorted().map(time => "{time}")
  expect times_of(lines.map(line => line[..])) == unsorted.sorted()
}

test "anything but whole microseconds is refused" {
  line = each("-1", "+1", "1.5", "1e6", "1 500", "1,500", "15 blackout", "9223372036854775808")
  expect times_of([line]) fails :not_a_time
}

test "a cue that goes back in time is refused" {
  expect times_of(["10", "# a comment", "9"]) fails :out_of_order
}

test "a comment can't hide cues behind carriage returns" {
  expect times_of(["# Act 1\r0\r1500"]) fails :carriage_return
}
