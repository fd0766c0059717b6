// Packs the sections of a long cue list on all cores, and joins them in order.
must not panic

import cores
import ./cue_list { cues_in }
import ./deltas
import ./list_file { ListFile, is_section, section_start }
import ./output { Output }
import ./refusal { Refusal }
import ./section { Progress, Section }
import ./ticks { Timing, is_any_too_late, ticks_at }

// A list that has more than one section.
pub data LongList { file: ListFile, timing: Timing, section_size: Size }
  where 0 < section_size < file.size

// Takes the whole list to be as dense as its middle.
pub fn LongList.estimate_count(self) -> Size {
  (middle, sample_size) = (@file.size / 2, min(@section_size, 1 << 16))
  count = @file.section(@timing, middle, middle + sample_size).count
  Size(min(i128(count) * (@file.size / sample_size), @file.size))
}

// Adds the deltas to `out`, in order. Returns the number of cues, and `out`.
pub fn LongList.pack<T: Output + Owned>(self, take out: T) -> (Size, T) {
  claim every contents: List<u8> {
    if succeeds and @file.holds(contents) {
      found = cues_in(contents)
      found.mistake is none
        and not is_any_too_late(found.times, @timing)
        and 0 < result.0 == found.times.size
        and result.1.written() == out.written() + deltas.encoding(ticks_at(found.times, @timing), 0)
    }
  }

  // Joiner.add has the claims on the refusals that come sooner.
  claim every contents: List<u8> {
    if fails Refusal(refusal) and LongList.join_sections returned _ and @file.holds(contents) {
      refusal.has_cause(cues_in(contents), @timing)
    }
  }

  Joiner { progress, out: filled, .. } = take @join_sections(out)
  progress.refuse_if_no_cues()
  (progress.count, filled)
}

// The claims have the form of the fold's invariants, which can't be written in it. A proof knows
// nothing of a fold that fails, so only Joiner.add says when a list is refused.
fn LongList.join_sections<T: Output + Owned>(self, take out: T) -> Joiner<T> {
  claim if succeeds { result.sections.count == @file.size.ceil_div(@section_size) }
  claim if succeeds {
    result.progress.timing == @timing
      and result.out.written() == out.written() + result.progress.deltas
  }

  claim every contents: List<u8> {
    if succeeds and @file.holds(contents) {
      has_joined(result.progress, contents, result.sections.count, @section_size)
    }
  }

  size: ProofOnly<Size> = proof_only(@section_size)
  numbers = List.filled_by(@file.size.ceil_div(@section_size), i => i)
  cores.fold(
    numbers,
    :in_order,
    Joiner { progress: Progress.new(@timing), out },
    i => @file.section(@timing, i * @section_size, (i + 1) * @section_size),
    (edit joiner, section) => joiner.add(section, size),
  )
}

// What the first few sections add up to, and where their deltas have gone.
type Joiner<T> {
  progress: Progress,
  out: T,
  sections: ProofOnly<Counter> = proof_only(Counter { count: 0 }),
}

// Only proofs count the sections, to say which one comes next. A ProofOnly<Int> has 64 bits, so
// they'd have to show that adding one can't overflow, but an Int in spec data has no limit.
spec data Counter { count: Int }

// Whether the progress covers just the first `count` sections of these contents.
spec fn has_joined(progress: Progress, contents: [u8], count: Int, size: Int) -> Bool {
  (from, to) = (section_start(contents, 0), section_start(contents, count * size))
  progress.is_seamless and from <= to and progress.text == contents[from..to]
}

fn Joiner.add<T: Output>(edit self, section: Section, size: ProofOnly<Size>) {
  spec count = old @sections.count
  claim never fails Refusal.no_cues
  claim if succeeds {
    @sections.count == count + 1 and @progress.timing == old @progress.timing
  }

  claim if succeeds {
    added = @progress.deltas[min(old @progress.deltas.size, @progress.deltas.size)..]
    @progress.deltas == old @progress.deltas + added
      and @out.written() == (old @out).written() + added
  }

  claim every contents: List<u8> {
    if has_joined(old @progress, contents, count, size)
        and section.timing == old @progress.timing
        and is_section(section, contents, count * size, (count + 1) * size) {
      (not succeeds or has_joined(@progress, contents, count + 1, size))
        and if fails Refusal(refusal) { refusal.has_cause(cues_in(contents), section.timing) }
    }
  } by {
    next_section_follows(old @progress, section, contents, count, size)
  }

  @out.add(@progress.join(section))
  @out.add(section.deltas)
  @sections = proof_only(Counter { count: @sections.count + 1 })
}

proof fn next_section_follows(
  progress: Progress,
  section: Section,
  contents: [u8],
  count: Int,
  size: Int,
) {
  require has_joined(progress, contents, count, size),
    is_section(section, contents, count * size, (count + 1) * size)

  spec text = progress.text + section.text
  spec to = section_start(contents, count * size) + section.text.size
  claim cue_list.is_whole_lines(progress.text) or section.text.size == 0
  claim text == contents[section_start(contents, 0)..to]
  claim if cue_list.reading(text, 0).mistake is not none { cues_in(contents).mistake is not none }
  claim cue_list.reading(text, 0).times.is_prefix_of(cues_in(contents).times)

  cue_list.readings_join(text, contents[to..], 0)
}
