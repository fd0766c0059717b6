// Reads a cue list, which has one start time in microseconds on each line. Blank lines are skipped,
// and a # starts a comment.
must not panic

part fast_list_reader, list_format, proofs/digits, proofs/gathering

import masks
import ./ticks { Micros }

// `lines` counts the lines that add_lines has accepted.
pub type CueList { pub readonly times: List<Micros>, pub readonly lines: Size = 0 }
  claim @times.is_sorted()

pub table Mistake | message: LogLine {
  not_a_time      | "expected a start time in whole microseconds, from 0 to 2^63 - 1"
  out_of_order    | "this cue starts before the one above it"
  carriage_return | "lines have to end with LF or CR LF, and not with CR alone"
  nul             | "this line has a NUL byte, so the list may be damaged"
  too_many_lines  | "a list has to have fewer than 2^56 lines"
}

// Where these have taken the place of line feeds, a comment would hide the cues after it.
const cue_hiders = ascii_set("\0\r")

pub fn CueList.new() -> CueList { CueList { times: [] } }

// What the list would hold once the text had been added.
pub spec fn CueList.after(self, text: [u8]) -> Reading {
  Reading { times: @times, lines: @lines }.then(reading(text, @times.last() else 0))
}

pub fn CueList.add_line(edit self, line: [u8]) fails Mistake {
  spec found = line_reading(line, (old @times).last() else 0)
  claim @times == old @times + found.times and @lines == old @lines
  claim if fails mistake { found.mistake == some(mistake) } else { found.mistake is none }
  claim never panics

  if line.find_in(cue_hiders) is not none {
    fail if line.has(0) { Mistake.nul } else { Mistake.carriage_return }
  }

  digits = line.cut('#').0.trim()
  if digits.is_empty() { return }
  time = digits.parse_digits(10) else fail :not_a_time
  if @times.last() is some(previous) and time < previous { fail :out_of_order }
  @times.push(time)
}

// Adds whole lines, of which the last needn't have an ending.
pub fn CueList.plain_add_lines(edit self, text: [u8]) fails Mistake {
  proved require @lines + text.size <= Size.largest()
  spec found = (old self).after(text)
  claim @times == found.times and @lines == found.lines
  claim if fails mistake { found.mistake == some(mistake) } else { found.mistake is none }

  var at = 0
  while at < text.size { at += @add_first_line(text[at..]) }
}

// Returns the line's size, with its ending.
pub fn CueList.add_first_line(edit self, text: [u8]) -> Size fails Mistake {
  proved require text.size > 0, @lines < Size.largest()
  spec found = (old self).after(text)
  claim if succeeds { 1 <= result <= text.size and result == first_line_size(text) }
  claim if succeeds { @after(text[result..]) == found and @lines == old @lines + 1 }
  claim if succeeds {
    (old @times).is_prefix_of(@times) and @times.size <= old @times.size + 1
  }

  claim if fails mistake { found == Reading { times: @times, lines: @lines, mistake } }

  end = text.find_or_end('\n')
  line = text[..end]
  @add_line(if end < text.size { line.strip_suffix("\r") else line } else { line })
  @lines += 1
  min(end + 1, text.size)
}

// The last time is all that's needed to go on.
pub fn CueList.keep_only_last(edit self) { @times.remove_range(0, max(@times.size - 1, 0)) }
