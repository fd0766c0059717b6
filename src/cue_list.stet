// Reads a cue list, which has one start time in microseconds on each line. Blank lines are skipped,
// and a # starts a comment.
must not panic

import ./ticks { Micros }

pub type CueList { pub readonly times: List<Micros> }
  claim @times.is_sorted()

pub table Mistake | message: LogLine {
  not_a_time      | "expected a start time in whole microseconds, from 0 to 2^63 - 1"
  out_of_order    | "this cue starts before the one above it"
  carriage_return | "lines have to end with LF or CR LF, and not with CR alone"
}

pub fn CueList.new() -> CueList { CueList { times: [] } }

pub fn CueList.add_line(edit self, line: [u8]) fails Mistake {
  // In a file with such line endings, the first comment would hide every cue after it.
  if line.has('\r') { fail :carriage_return }

  digits = line.cut('#').0.trim()
  if digits.is_empty() { return }
  time = digits.parse_digits(10) else fail :not_a_time
  if @times.last() is some(previous) and time < previous { fail :out_of_order }
  @times.push(time)
}
