import sim

fn times_of(lines: [Str]) -> List<Micros> {
  var cues = CueList.new()
  for line in lines { cues.add_line(line) }
  cues.times
}

test "comments, blank lines and spaces are skipped" {
  expect times_of(["# Act 1", "", "0", " \t", "\t1500  # house to half", "1500#with it"])
    == [0, 1500, 1500]
}

test "any list that's in order is read as it's written" (unsorted: List<Micros>) {
  lines = unsorted.sorted().map(time => "{time}")
  expect times_of(lines.map(line => line[..])) == unsorted.sorted()
}

test "anything but whole microseconds is refused" {
  line = each("-1", "+1", "1.5", "1e6", "1 500", "1,500", "15 blackout", "9223372036854775808")
  expect times_of([line]) fails :not_a_time
}

test "a cue that goes back in time is refused" {
  expect times_of(["10", "# a comment", "9"]) fails :out_of_order
}

test "a comment can't hide cues behind carriage returns" {
  expect times_of(["# Act 1\r0\r1500"]) fails :carriage_return
}

// The times and the count of lines, up to any mistake.
fn outcome(text: [u8], is_fast: Bool) -> (List<Micros>, Size, Mistake?) {
  var cues = CueList.new(), mistake: Mistake? = none
  (if is_fast { cues.add_lines(text) } else { cues.plain_add_lines(text) }) catch e { mistake = e }
  (cues.times, cues.lines, mistake)
}

fn expect_plain_outcome(text: [u8]) { expect outcome(text, true) == outcome(text, false) }

test "lines end with LF or CR LF, and the last needn't end" {
  expect outcome("1\r\n\n2\n3", true) == ([1, 2, 3], 4, none)
  expect outcome("1\n2\r", true) == ([1], 1, :carriage_return)
  expect outcome("1\n2\r\r\n", true) == ([1], 1, :carriage_return)
}

test "ordinary lines are gathered, and not left to the plain reader" {
  ending = each("\n", "\r\n", "  # house to half\n", "\t#\r\n", "{" ".repeat(70)}\n")
  text = "# the first night\n{"1500{ending}".repeat(20)}# the second night\n{"\n".repeat(100)}"
  var gathered: Gathered = [0; gathered_size], cues = CueList.new()
  expect gather(text, 18, 4, edit gathered) == (20, text.size - 119)
  expect cues.add_gathered(edit gathered, 20, 4) and cues.times == List.filled(20, 1500)
}

test "long lists of each width" {
  first = 10.pow(each(0..19))
  text = List.filled_by(700, i => "{first + i / 100}\n").join("")
  expect outcome(text, true) == (List.filled_by(700, i => Micros(first + i / 100)), 700, none)
}

test "any one wrong byte, at each place in a block" {
  byte: u8 = each('\r', '\n', '#', ' ', '/', ':', '0', 0xb1)
  text = List.filled_by(20, i => "{123_456_789 + i}{["\n", "  # go\n", "\r\n"][i % 3]}").join("")
  for at in 30..130 {
    var changed = copy text.bytes
    changed[at] = byte
    expect_plain_outcome(changed)
  }
}

test "a comment can hold any byte but a NUL or a CR, at each place in a block" {
  shift = each(0..block_size)
  before = "{"1000\n".repeat(5)}1001 #{"-".repeat(shift)}"
  after = "-\n{"1002\n".repeat(40)}"
  others = List.filled_by(256, byte => u8(byte)).filter(byte => byte is not 0 | '\r' | '\n')
  times = List<Micros>.filled(5, 1000)
  expect outcome(concat([before, others, after]), true)
    == (times + [1001] + List.filled(40, 1002), 46, none)
  expect outcome(concat([before, [0], after]), true) == (times, 5, :nul)
  expect outcome(concat([before, "\r", after]), true) == (times, 5, :carriage_return)
}

test "any list, with odd lines and mistakes" (size: u8) {
  var text = List<u8>(), time = Sim.below(10.pow(Sim.below(19)))
  (odd_one_in, longest_gap) = (sim.one_of([2, 20, 1000]), 10.pow(Sim.below(10)))
  for _ in 0..2 * Int(size) {
    time += Sim.below(longest_gap)
    is_odd = Sim.below(odd_one_in) == 0
    if is_odd {
      text.extend(sim.one_of(["", "", "\n", "\r\n", " ", "00", "# night\n", "#"]))
    }

    text.extend("{time}")
    if is_odd {
      text.extend(sim.one_of(["", "\r", "#1", " \t", "{" ".repeat(Sim.below(140))}# 9"]))
    }

    text.push('\n')
  }

  if text.size > 0 and Sim.below(2) == 0 {
    text[Sim.below(text.size)] = sim.one_of<u8>(['\r', '\n', '#', ' ', 'x', '0', '9', 0, 255])
  }

  expect_plain_outcome(text)
}
