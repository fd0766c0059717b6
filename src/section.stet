// Packs a cue list in sections, each of which can be packed without knowing what comes before it.
// Every tick is rounded from its own time, so only a section's first delta has to wait.
must not panic

import ./bulk
import ./cue_list { CueList, Mistake, is_whole_lines, reading }
import ./deltas
import ./rates { Rate }
import ./ticks { Micros, fast_nearest_ticks, nearest_tick, tick_at, ticks_at }

// Lines are numbered from 1.
pub data BadLine { number: Size, mistake: Mistake }

data FirstCue { line: Size, time: Micros }

// `deltas` has those of all the cues but the first. A section ends at its first mistake.
pub type Section {
  pub readonly rate: Rate,
  cues: CueList,
  pub readonly count: Size = 0,
  first: FirstCue? = none,
  pub readonly deltas: List<u8> = [],
  pub readonly mistake: Mistake? = none,
  pub readonly text: ProofOnly<List<u8>> = proof_only([]),  // all that has been added
}
  claim @mistake == reading(@text, 0).mistake and @cues.lines == reading(@text, 0).lines
  claim @first?.time == reading(@text, 0).times.first()
  claim @count <= @cues.lines and (@first?.line else 0) <= @cues.lines
  claim if @mistake is none {
    times = reading(@text, 0).times
    @count == times.size
      and @cues.times == times[max(times.size - 1, 0)..]
      and @deltas == later_deltas(times, @rate)
  }

// The deltas of all the cues but the first.
spec fn later_deltas(times: [Micros], rate: Rate) -> [u8] {
  first = times.first() else return []
  deltas.encoding(ticks_at(times[1..], rate), tick_at(first, rate))
}

pub fn Section.new(rate: Rate) -> Section { Section { rate, cues: CueList.new() } }

// Adds whole lines, of which only the list's last needn't have an ending.
pub fn Section.add(edit self, text: [u8]) {
  require @mistake is none, @cues.lines + text.size <= Size.largest()
  proved require is_whole_lines(@text) or text.size == 0
  claim @text == old @text + text and @rate == old @rate
  claim terminates

  spec before = reading(@text, 0).times
  spec added = reading(text, before.last() else 0).times
  proof cue_list.readings_join(@text, text, 0)
  @text = proof_only(@text + text)
  read_lines(edit @cues, edit @first, text) catch mistake {
    @mistake = mistake
    return
  }

  // These let the proof below work on lists, and not on how their text was read.
  prove reading(@text, 0).times == before + added
  prove @cues.times == before[max(before.size - 1, 0)..] + added

  // The list starts with the last cue that's been packed, whose own delta is left out.
  ticks = fast_nearest_ticks(@cues.times, @rate)
  packed_tick = ticks.first() else return
  bytes = bulk.encode(ticks)
  prove ticks == ticks_at(@cues.times, @rate) and ticks[1..] == ticks_at(@cues.times[1..], @rate)
  prove bytes == deltas.delta_encoding(packed_tick) + later_deltas(@cues.times, @rate)
  proof later_deltas_join(before, added, @rate)
  @deltas.extend(bytes[deltas.encode([packed_tick]).size..])
  @count = max(@count, 1) + ticks.size - 1
  @cues.keep_only_last()
  prove @cues.times == (before + added)[before.size + added.size - 1..]
}

// Adds the lines to the list, and notes where its first cue is.
fn read_lines(edit cues: CueList, edit first: FirstCue?, text: [u8]) fails Mistake {
  proved require cues.lines + text.size <= Size.largest()
  proved require (first is none) == cues.times.is_empty(), (first?.line else 0) <= cues.lines
  spec found = (old cues).after(text)
  claim cues.times == found.times and cues.lines == found.lines
  claim if fails mistake { found.mistake == some(mistake) } else { found.mistake is none }
  claim first?.time == if old first is none { found.times.first() } else { (old first)?.time }
  claim (first?.line else 0) <= cues.lines

  var at = 0
  while first is none and at < text.size {
    invariant cues.after(text[at..]) == found and (first?.line else 0) <= cues.lines
    invariant first?.time == if old first is none { cues.times.first() } else { (old first)?.time }

    at += cues.add_first_line(text[at..])
    if cues.times.first() is some(time) { first = FirstCue { line: cues.lines, time } }
  }

  cues.add_lines(text[at..])
}

// More cues' deltas can be worked out from just the last cue before them.
proof fn later_deltas_join(a: [Micros], b: [Micros], rate: Rate) {
  claim later_deltas(a + b, rate)
    == later_deltas(a, rate) + later_deltas(a[max(a.size - 1, 0)..] + b, rate)

  if a.first() is some(first) {
    prove ticks_at((a + b)[1..], rate) == ticks_at(a[1..], rate) + ticks_at(b, rate)
    deltas.encodings_join(ticks_at(a[1..], rate), ticks_at(b, rate), tick_at(first, rate))
  }
}

// What the sections so far add up to. Its proof-only fields aren't kept when the program runs.
pub type Progress {
  pub readonly rate: Rate,
  pub readonly count: Size = 0,
  lines: Size = 0,
  last_time: Micros = 0,
  pub readonly text: ProofOnly<List<u8>> = proof_only([]),
  pub readonly deltas: ProofOnly<List<u8>> = proof_only([]),
  pub readonly is_seamless: ProofOnly<Bool> = proof_only(true),  // cut between lines, at one rate
}
  claim @count <= @lines

  // However the text was cut between lines, the deltas are those of all its times.
  claim if @is_seamless {
    found = reading(@text, 0)
    found.mistake is none
      and @lines == found.lines
      and @count == found.times.size
      and @last_time == (found.times.last() else 0)
      and @deltas == deltas.encoding(ticks_at(found.times, @rate), 0)
  }

pub fn Progress.new(rate: Rate) -> Progress { Progress { rate } }

// Moves past the next section, and returns the delta that goes before its others.
pub fn Progress.join(edit self, section: Section) -> List<u8> fails BadLine {
  spec text = old @text + section.text
  spec is_seamless = old @is_seamless
    and section.rate == old @rate
    and (is_whole_lines(old @text) or section.text.size == 0)
  claim @rate == old @rate
  claim if succeeds {
    @text == text
      and @is_seamless == is_seamless
      and @deltas == old @deltas + result + section.deltas
  }

  // No right list is refused.
  claim if fails and is_seamless and text.size < Size.largest() {
    reading(text, 0).mistake is not none
  }

  proof if is_seamless {
    cue_list.readings_join(@text, section.text, 0)
    cue_list.only_first_cue_looks_back(section.text, @last_time)
    deltas_join(reading(@text, 0).times, reading(section.text, 0).times, @rate)
  }

  lines = @lines + section.cues.lines
  if lines >= Size.largest() {
    fail BadLine { number: Size.largest(), mistake: :too_many_lines }
  }

  var bytes = List<u8>()
  if section.first is some(first) {
    if first.time < @last_time {
      fail BadLine { number: @lines + first.line, mistake: :out_of_order }
    }

    delta = nearest_tick(first.time, @rate) - nearest_tick(@last_time, @rate)
    deltas.put_delta(edit bytes, u64(delta))
  }

  if section.mistake is some(mistake) { fail BadLine { number: lines + 1, mistake } }
  self = Progress {
    rate: @rate,
    count: @count + section.count,
    lines,
    last_time: section.cues.times.last() else @last_time,
    text: proof_only(text),
    deltas: proof_only(@deltas + bytes + section.deltas),
    is_seamless: proof_only(is_seamless),
  }

  bytes
}

// Where two sections meet, the delta is from the last cue of one to the first of the next.
proof fn deltas_join(a: [Micros], b: [Micros], rate: Rate) {
  claim if b.first() is some(first) {
    deltas.encoding(ticks_at(a + b, rate), 0)
      == deltas.encoding(ticks_at(a, rate), 0)
        + deltas.delta_encoding(tick_at(first, rate) - tick_at(a.last() else 0, rate))
        + later_deltas(b, rate)
  }

  prove b.size == 0 or ticks_at(b, rate)[1..] == ticks_at(b[1..], rate)

  deltas.encodings_join(ticks_at(a, rate), ticks_at(b, rate), 0)
}
