// Packs a cue list in sections, each of which can be packed without knowing what comes before it.
// Every tick is rounded from its own time, so only a section's first delta has to wait.
must only panic explicitly

import ./bulk
import ./cue_list { CueList, Mistake }
import ./deltas
import ./ticks { Micros, Rate, fast_nearest_ticks, nearest_tick }

// Lines are numbered from 1.
pub data BadLine { number: Size, mistake: Mistake }

data FirstCue { line: Size, time: Micros }

// `deltas` has those of all the cues but the first. A section ends at its first mistake.
pub type Section {
  rate: Rate,
  cues: CueList,
  pub readonly count: Size = 0,
  first: FirstCue? = none,
  pub readonly deltas: List<u8> = [],
  pub readonly mistake: Mistake? = none,
}

pub fn Section.new(rate: Rate) -> Section { Section { rate, cues: CueList.new() } }

// Adds whole lines, of which only the list's last needn't have an ending.
pub fn Section.add(edit self, text: [u8]) {
  require @mistake is none, @cues.lines + text.size <= Size.largest()

  @add_lines(text) catch mistake { @mistake = mistake }
}

fn Section.add_lines(edit self, text: [u8]) fails Mistake {
  proved require @cues.lines + text.size <= Size.largest()

  var at = 0
  while @first is none and at < text.size {
    invariant 0 <= at <= text.size and @cues.lines <= old @cues.lines + at

    at += @cues.add_first_line(text[at..])
    if @cues.times.first() is some(time) {
      @first = FirstCue { line: @cues.lines, time }
      @count = 1
    }
  }

  // The list starts with the last cue that's been packed, whose own delta is left out.
  @cues.add_lines(text[at..])
  ticks = fast_nearest_ticks(@cues.times, @rate)
  packed_tick = ticks.first() else return
  bytes = bulk.encode(ticks)
  @deltas.extend(bytes[deltas.encode([packed_tick]).size..])
  @count = add_counts(@count, ticks.size - 1)
  @cues.keep_only_last()
}

// What the sections so far add up to.
pub type Progress { pub readonly count: Size, lines: Size, last_time: Micros }

pub fn Progress.new() -> Progress { Progress { count: 0, lines: 0, last_time: 0 } }

// Moves past the next section, and returns the delta that goes before its others.
pub fn Progress.join(edit self, section: Section) -> List<u8> fails BadLine {
  var bytes = List<u8>()
  if section.first is some(first) {
    if first.time < @last_time {
      fail BadLine { number: add_counts(@lines, first.line), mistake: :out_of_order }
    }

    delta = nearest_tick(first.time, section.rate) - nearest_tick(@last_time, section.rate)
    deltas.put_delta(edit bytes, u64(delta))
  }

  @lines = add_counts(@lines, section.cues.lines)
  if section.mistake is some(mistake) { fail BadLine { number: add_counts(@lines, 1), mistake } }
  @count = add_counts(@count, section.count)
  @last_time = section.cues.times.last() else @last_time
  bytes
}

// Adds up lines or cues. A pipe puts no limit on those, but this many would take years to read.
fn add_counts(a: Size, b: Size) -> Size { Size.of(a + b) else panic("a list has over 2^56 lines") }
