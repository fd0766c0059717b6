// What a cue list's file means. The readers are proved to follow this, and none of it is compiled.
part of cue_list

// The times and the number of lines up to the first mistake, and that mistake.
pub spec data Reading { times: List<Micros> = [], lines: Int = 0, mistake: Mistake? = none }

// What a file's list holds.
pub spec fn cues_in(contents: [u8]) -> Reading { reading(contents[text_start(contents)..], 0) }

// A file's text starts after any byte order mark.
pub spec fn text_start(contents: [u8]) -> Int {
  if contents.starts_with([0xef, 0xbb, 0xbf]) { 3 } else { 0 }
}

// What the text holds, if the cue above it starts at `previous`.
pub spec fn reading(text: [u8], previous: Int) -> Reading {
  decreases text.size
  claim result.times.size <= result.lines <= text.size
  claim every i, time in result.times {
    time >= if i == 0 { previous } else { result.times[i - 1] }
  }

  if text.size == 0 { return Reading {} }
  first = line_reading(first_line(text), previous)
  first.then(reading(text[first_line_size(text)..], first.times.last() else previous))
}

// Reading stops at a mistake.
pub spec fn Reading.then(self, next: Reading) -> Reading {
  if @mistake is not none { return self }
  Reading { times: @times + next.times, lines: @lines + next.lines, mistake: next.mistake }
}

// With its ending.
spec fn first_line_size(text: [u8]) -> Int { min(text.find_or_end('\n') + 1, text.size) }

// Without its ending, which is LF or CR LF.
spec fn first_line(text: [u8]) -> [u8] {
  end = text.find_or_end('\n')
  if 0 < end < text.size and text[end - 1] == '\r' { text[..end - 1] } else { text[..end] }
}

spec fn line_reading(line: [u8], previous: Int) -> Reading {
  claim result.times.size <= result.lines <= 1 and every time in result.times { time >= previous }

  if line.has(0) { return Reading { mistake: :nul } }
  if line.has('\r') { return Reading { mistake: :carriage_return } }
  digits = line[..line.find_or_end('#')].trim()
  if digits.size == 0 { return Reading { lines: 1 } }
  time = value_of_digits(digits, 10)
  if not are_digits(digits) or time > Int.max_value() { return Reading { mistake: :not_a_time } }
  if time < previous { return Reading { mistake: :out_of_order } }
  Reading { times: [time], lines: 1 }
}

spec fn are_digits(text: [u8]) -> Bool {
  every byte in text { '0' <= byte <= '9' }
}

spec fn are_spaces(text: [u8]) -> Bool {
  every byte in text { byte == ' ' or byte == '\t' }
}

// Whether the text ends where a line starts.
pub spec fn is_whole_lines(text: [u8]) -> Bool { text.size == 0 or text[text.size - 1] == '\n' }

// A time is read as it's written, whatever spaces are around it and whatever its comment says.
pub proof fn written_time_is_read(
  indent: [u8],
  digits: [u8],
  gap: [u8],
  comment: [u8],
  previous: Int,
) {
  spec time = value_of_digits(digits, 10)

  require are_spaces(indent), are_spaces(gap), digits.size > 0, are_digits(digits)
  require comment.size == 0 or comment[0] == '#', not comment.has('\r'), not comment.has(0)
  require previous <= time <= Int.max_value()

  claim line_reading(indent + digits + gap + comment, previous)
    == Reading { times: [time], lines: 1 }
}

// No cue is skipped or made up: the digits before any # are exactly those of the line's time.
pub proof fn no_digit_is_ignored(line: [u8], previous: Int) {
  spec found = line_reading(line, previous)
  spec digits = line.cut('#').0.filter(byte => '0' <= byte <= '9')

  require found.mistake is none

  claim found.times == if digits.size == 0 { [] } else { [value_of_digits(digits, 10)] }

  kept = line[..line.find_or_end('#')]
  from = spaces_from(kept, 0)
  to = spaces_back(kept, from, kept.size)
  only_spaces_are_trimmed(kept, 0, from, kept.size)
  prove kept == kept[..from] + kept[from..to] + kept[to..]
  prove kept[..from].filter(byte => '0' <= byte <= '9') == []
  prove kept[to..].filter(byte => '0' <= byte <= '9') == []
  prove kept[from..to].filter(byte => '0' <= byte <= '9') == kept[from..to]
}

proof fn only_spaces_are_trimmed(text: [u8], start: Int, from: Int, end: Int) {
  require 0 <= start <= text.size, 0 <= from <= end <= text.size
  claim every i in start..spaces_from(text, start) { text[i] <= ' ' }
  claim every i in spaces_back(text, from, end)..end { text[i] <= ' ' }
}

// A NUL can't be skipped, wherever it is.
pub proof fn nul_is_never_skipped(text: [u8], previous: Int) {
  require text.has(0)
  decreases text.size
  claim reading(text, previous).mistake is not none

  if not first_line(text).has(0) {
    first = line_reading(first_line(text), previous)
    nul_is_never_skipped(text[first_line_size(text)..], first.times.last() else previous)
  }
}

// A list can be read in two parts, if it's cut where a line starts.
pub proof fn readings_join(a: [u8], b: [u8], previous: Int) {
  require is_whole_lines(a) or b.size == 0
  decreases a.size

  spec first = reading(a, previous)
  claim reading(a + b, previous) == first.then(reading(b, first.times.last() else previous))

  if a.size > 0 and b.size > 0 {
    size = first_line_size(a)
    prove (a + b).find_or_end('\n') == a.find_or_end('\n')
    prove first_line(a + b) == first_line(a) and (a + b)[size..] == a[size..] + b
    readings_join(a[size..], b, line_reading(first_line(a), previous).times.last() else previous)
  }
}

// No cue starts after the last one.
pub proof fn last_cue_is_latest(text: [u8], previous: Int) {
  decreases text.size

  spec times = reading(text, previous).times
  claim every time in times { previous <= time <= times[times.size - 1] }

  if text.size > 0 {
    first = line_reading(first_line(text), previous)
    last_cue_is_latest(text[first_line_size(text)..], first.times.last() else previous)
  }
}

// The cue above the text matters only if the text's first cue starts before it.
pub proof fn only_first_cue_looks_back(text: [u8], previous: Int) {
  require previous >= 0
  decreases text.size
  claim if reading(text, 0).times.first() is some(first) and first < previous {
    reading(text, previous).mistake == some(:out_of_order)
  } else {
    reading(text, previous) == reading(text, 0)
  }

  if text.size > 0 {
    only_first_cue_looks_back(text[first_line_size(text)..], previous)
  }
}
