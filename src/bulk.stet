// The fast encoder. It works out a block of deltas at once in vectors, copies each run of small
// ones whole, and stops only at those that need the escape.
must not panic

import masks
import ./deltas { escape, put_delta }
import ./ticks { Tick }

const block_size = 64

pub simd fn encode(ticks: [Tick]) -> List<u8> {
  proved require ticks.is_sorted()
  claim same as deltas.encode
  claim result == deltas.encoding(ticks, 0)

  var out = List<u8>()
  first = ticks.first() else return out
  out.reserve(ticks.size + block_size)
  put_delta(edit out, u64(first))

  // The second half is padding, so that put_run can read a whole block from any lane.
  var lead_bytes = [u8(0); 2 * block_size], at: Size = 1
  while at + block_size <= ticks.size {
    invariant 1 <= at <= ticks.size and out == encoded(ticks, at)

    // A delta's first byte is either the delta itself or the escape.
    window = ticks[at - 1..at + block_size]
    for lane in 0..block_size {
      lead_bytes[lane] = u8.wrap(min(window[lane + 1] - window[lane], escape))
    }

    var escapes = masks.bitmask_x64(lane => lead_bytes[lane] == escape), from = 0
    loop {
      invariant 0 <= from <= block_size and out == encoded(ticks, at + from)
      invariant every lane in 0..block_size {
        has_bit(escapes, lane) == (lane >= from and lead_bytes[lane] == escape)
      }

      to = masks.first_set_bit(escapes)
      put_run(edit out, lead_bytes, from, to)

      // Over the run, each cue adds just its delta's lead byte.
      prove every i in at + from..at + to {
        lead_bytes[i - at] == ticks[i] - ticks[i - 1] and lead_bytes[i - at] < escape
      }

      proof run_is_copied(ticks, at + from, lead_bytes[from..to])

      if to == block_size { break }
      proof one_more_cue(ticks, at + to)
      put_delta(edit out, u64(window[to + 1] - window[to]))
      escapes = masks.clear_first_set_bit(escapes)
      from = to + 1
    }

    at += block_size
  }

  for i in at..ticks.size {
    invariant out == encoded(ticks, i)

    proof one_more_cue(ticks, i)
    put_delta(edit out, u64(ticks[i] - ticks[i - 1]))
  }

  out
}

// Appends bytes[from..to]. A copy of a fixed size is much quicker than one whose size varies, so
// this copies a whole block and then drops the excess.
inline fn put_run(edit out: List<u8>, bytes: [u8; 2 * block_size], from: Int, to: Int) {
  proved require 0 <= from <= to <= block_size
  claim out == old out + bytes[from..to]

  end = out.size + to - from
  out.extend(bytes[from..from + block_size])
  out.truncate(end)
}

// The bytes of the first `count` ticks.
spec fn encoded(ticks: [Tick], count: Int) -> [u8] {
  require 0 <= count <= ticks.size

  deltas.encoding(ticks[..count], 0)
}

proof fn one_more_cue(ticks: [Tick], at: Int) {
  require 1 <= at < ticks.size
  claim encoded(ticks, at + 1)
    == encoded(ticks, at) + deltas.delta_encoding(ticks[at] - ticks[at - 1])
}

proof fn run_is_copied(ticks: [Tick], at: Int, run: [u8]) {
  require 1 <= at, at + run.size <= ticks.size
  require every i in at..at + run.size {
    run[i - at] == ticks[i] - ticks[i - 1] and run[i - at] < escape
  }

  decreases run.size
  claim encoded(ticks, at + run.size) == encoded(ticks, at) + run

  if run.size > 0 {
    run_is_copied(ticks, at, run[..run.size - 1])
    one_more_cue(ticks, at + run.size - 1)
  }
}
