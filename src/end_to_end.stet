// What it means for a table to be right for a cue list, and what follows from that for a show.
must not panic

import ./cue_list { cues_in }
import ./packed
import ./ticks { Timing, is_any_too_late, is_within_half_a_tick, ticks_at }

// Whether the list has a cue, no mistake and no cue that's too late, and the table has each of its
// cues at the tick that's nearest to when it's due.
pub spec fn is_table_for(table: [u8], contents: [u8], timing: Timing) -> Bool {
  found = cues_in(contents)
  found.mistake is none
    and found.times.size > 0
    and not is_any_too_late(found.times, timing)
    and table == packed.encoding(timing.rate, ticks_at(found.times, timing))
}

// From end to end: `pack` saves such a table, and `unpack` prints its `ticks_of`. No cue is lost,
// added, reordered or moved by more than half a tick, and neither a part of the table nor one with
// a changed byte passes for a show. Nor is the show ever empty.
pub proof fn every_cue_plays_on_time(contents: List<u8>, timing: Timing, table: [u8]) {
  require contents.size <= Size.largest(), is_table_for(table, contents, timing)

  spec times = cues_in(contents).times
  claim packed.header_of(table)?.rate == some(timing.rate)
  claim packed.ticks_of(table) is some(ticks)
    and 0 < ticks.size == times.size
    and every i, tick in ticks {
      is_within_half_a_tick(tick, times[i] + timing.delay, timing.rate)
    }

  claim every size in 0..table.size { packed.ticks_of(table[..size]) is none } by {
    packed.cut_table_is_refused(table[..size], table[size..])
  }

  claim every at in 0..table.size {
    every byte: u8 {
      if byte != table[at] { packed.ticks_of(table.with_item_at(at, byte)) is none }
    }
  } by {
    if byte != table[at] { packed.changed_table_is_refused(table, at, byte) }
  }

  packed.table_reads_back(timing.rate, ticks_at(times, timing))
}

// A crash or a bad copy can put zeros in place of any part of a list. What's left is never a show.
pub proof fn zeros_never_pass_for_a_show(contents: List<u8>, timing: Timing, table: [u8]) {
  require contents.has(0)
  claim not is_table_for(table, contents, timing)

  cue_list.nul_is_never_skipped(contents[cue_list.text_start(contents)..], 0)
}
