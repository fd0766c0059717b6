// Packs a cue list in sections, each of which can be packed without knowing what comes before it.
// Every tick is rounded from its own time, so only a section's first delta has to wait.
must not panic

import ./bulk
import ./cue_list { CueList, Mistake, is_whole_lines, reading }
import ./deltas
import ./refusal { Refusal }
import ./ticks {
  Micros, Timing, due_tick, fast_nearest_ticks, is_any_too_late, nearest_tick, ticks_at,
}

data FirstCue { line: Size, time: Micros }

// `deltas` has those of all the cues but the first, unless one is too late. A section ends at its
// first mistake.
pub type Section {
  pub readonly timing: Timing,
  cues: CueList,
  pub readonly count: Size = 0,
  first: FirstCue? = none,
  pub readonly deltas: List<u8> = [],
  pub readonly mistake: Mistake? = none,
  pub readonly text: ProofOnly<List<u8>> = proof_only([]),  // all that has been added
}
  claim @mistake == reading(@text, 0).mistake and @cues.lines == reading(@text, 0).lines
  claim @first?.time == reading(@text, 0).times.first()
  claim @count <= @cues.lines and (@first?.line else 0) <= @cues.lines
  claim if @mistake is none {
    times = reading(@text, 0).times
    @count == times.size
      and @cues.times == times[max(times.size - 1, 0)..]
      and (is_any_too_late(times, @timing) or @deltas == later_deltas(times, @timing))
  }

// The deltas of all the cues but the first.
spec fn later_deltas(times: [Micros], timing: Timing) -> [u8] {
  first = times.first() else return []
  deltas.encoding(ticks_at(times[1..], timing), due_tick(first, timing))
}

pub fn Section.new(timing: Timing) -> Section { Section { timing, cues: CueList.new() } }

// Adds whole lines, of which only the list's last needn't have an ending.
pub fn Section.add(edit self, text: [u8]) {
  require @mistake is none, @cues.lines + text.size <= Size.largest()
  proved require is_whole_lines(@text) or text.size == 0
  claim @text == old @text + text and @timing == old @timing
  claim terminates

  spec before = reading(@text, 0).times
  spec added = reading(text, before.last() else 0).times
  proof cue_list.readings_join(@text, text, 0)
  @text = proof_only(@text + text)
  read_lines(edit @cues, edit @first, text) catch mistake {
    @mistake = mistake
    return
  }

  // These let the proof below work on lists, and not on how their text was read.
  prove reading(@text, 0).times == before + added
  prove @cues.times == before[max(before.size - 1, 0)..] + added

  last = @cues.times.last() else return
  if not @timing.is_too_late(last) {
    // The list starts with the last cue that's been packed, whose own delta is left out.
    ticks = fast_nearest_ticks(@cues.times, @timing)
    bytes = bulk.encode(ticks)
    prove ticks == ticks_at(@cues.times, @timing)
      and ticks[1..] == ticks_at(@cues.times[1..], @timing)
    prove bytes == deltas.delta_encoding(ticks[0]) + later_deltas(@cues.times, @timing)
    proof later_deltas_join(before, added, @timing)
    @deltas.extend(bytes[deltas.encode([ticks[0]]).size..])
  }

  // If there were cues before this text, the list kept the last of them, which is already counted.
  already_counted = min(@count, 1)
  @count += @cues.times.size - already_counted
  @cues.keep_only_last()
  prove @cues.times == (before + added)[before.size + added.size - 1..]
}

// Adds the lines to the list, and notes where its first cue is.
fn read_lines(edit cues: CueList, edit first: FirstCue?, text: [u8]) fails Mistake {
  proved require cues.lines + text.size <= Size.largest()
  proved require (first is none) == cues.times.is_empty(), (first?.line else 0) <= cues.lines
  spec found = (old cues).after(text)
  claim cues.times == found.times and cues.lines == found.lines
  claim if fails mistake { found.mistake == some(mistake) } else { found.mistake is none }
  claim first?.time == if old first is none { found.times.first() } else { (old first)?.time }
  claim (first?.line else 0) <= cues.lines

  var at = 0
  while first is none and at < text.size {
    invariant cues.after(text[at..]) == found and (first?.line else 0) <= cues.lines
    invariant first?.time == if old first is none { cues.times.first() } else { (old first)?.time }

    at += cues.add_first_line(text[at..])
    if cues.times.first() is some(time) { first = FirstCue { line: cues.lines, time } }
  }

  cues.add_lines(text[at..])
}

// More cues' deltas can be worked out from just the last cue before them.
proof fn later_deltas_join(a: [Micros], b: [Micros], timing: Timing) {
  claim later_deltas(a + b, timing)
    == later_deltas(a, timing) + later_deltas(a[max(a.size - 1, 0)..] + b, timing)

  if a.first() is some(first) {
    prove ticks_at((a + b)[1..], timing) == ticks_at(a[1..], timing) + ticks_at(b, timing)
    deltas.encodings_join(ticks_at(a[1..], timing), ticks_at(b, timing), due_tick(first, timing))
  }
}

// What the sections so far add up to. Its proof-only fields aren't kept when the program runs.
pub type Progress {
  pub readonly timing: Timing,
  pub readonly count: Size = 0,
  lines: Size = 0,
  last_time: Micros = 0,
  pub readonly text: ProofOnly<List<u8>> = proof_only([]),
  pub readonly deltas: ProofOnly<List<u8>> = proof_only([]),
  pub readonly is_seamless: ProofOnly<Bool> = proof_only(true),  // cut between lines, timed alike
}
  claim @count <= @lines

  // However the text was cut between lines, the deltas are those of all its times.
  claim if @is_seamless {
    found = reading(@text, 0)
    found.mistake is none
      and not is_any_too_late(found.times, @timing)
      and @lines == found.lines
      and @count == found.times.size
      and @last_time == (found.times.last() else 0)
      and @deltas == deltas.encoding(ticks_at(found.times, @timing), 0)
  }

pub fn Progress.new(timing: Timing) -> Progress { Progress { timing } }

// Moves past the next section, and returns the delta that goes before its others.
pub fn Progress.join(edit self, section: Section) -> List<u8> fails Refusal {
  spec text = old @text + section.text
  spec is_seamless = old @is_seamless
    and section.timing == old @timing
    and (is_whole_lines(old @text) or section.text.size == 0)
  claim @timing == old @timing
  claim if succeeds {
    @text == text
      and @is_seamless == is_seamless
      and @deltas == old @deltas + result + section.deltas
  }

  // No right list is refused.
  claim never fails :no_cues
  claim if fails :bad_line(_, _) and is_seamless and text.size < Size.largest() {
    reading(text, 0).mistake is not none
  }

  claim if fails :too_late and is_seamless { is_any_too_late(reading(text, 0).times, old @timing) }

  proof if is_seamless {
    cue_list.readings_join(@text, section.text, 0)
    cue_list.only_first_cue_looks_back(section.text, @last_time)
    deltas_join(reading(@text, 0).times, reading(section.text, 0).times, @timing)
  }

  proof cue_list.last_cue_is_latest(section.text, 0)
  lines = @lines + section.cues.lines
  if lines >= Size.largest() { fail :bad_line(Size.largest(), :too_many_lines) }

  if section.first is some(first) and first.time < @last_time {
    fail :bad_line(@lines + first.line, :out_of_order)
  }

  if section.mistake is some(mistake) { fail :bad_line(lines + 1, mistake) }
  last_time = section.cues.times.last() else @last_time
  if @timing.is_too_late(last_time) { fail :too_late }

  var bytes = List<u8>()
  if section.first is some(first) {
    // The list's first delta counts from tick 0, so it takes in the delay.
    Timing { rate, delay } = @timing
    previous = if @count == 0 { 0 } else { nearest_tick(@last_time + delay, rate) }
    deltas.put_delta(edit bytes, u64(nearest_tick(first.time + delay, rate) - previous))
  }

  self = Progress {
    timing: @timing,
    count: @count + section.count,
    lines,
    last_time,
    text: proof_only(text),
    deltas: proof_only(@deltas + bytes + section.deltas),
    is_seamless: proof_only(is_seamless),
  }

  bytes
}

// Only for after the last section, since any before it may have just comments.
pub fn Progress.refuse_if_no_cues(self) fails Refusal {
  if @count == 0 { fail :no_cues }
}

// Where two sections meet, the delta is from the last cue of one to the first of the next.
proof fn deltas_join(a: [Micros], b: [Micros], timing: Timing) {
  spec previous = if a.last() is some(last) { due_tick(last, timing) } else { 0 }
  claim if b.first() is some(first) {
    deltas.encoding(ticks_at(a + b, timing), 0)
      == deltas.encoding(ticks_at(a, timing), 0)
        + deltas.delta_encoding(due_tick(first, timing) - previous)
        + later_deltas(b, timing)
  }

  prove b.size == 0 or ticks_at(b, timing)[1..] == ticks_at(b[1..], timing)

  deltas.encodings_join(ticks_at(a, timing), ticks_at(b, timing), 0)
}
