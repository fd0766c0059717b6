// A packed cue table:
//
//   4 bytes    "CUE" and the format's version, which is 1
//   a varint   the rate, in ticks per second
//   a varint   the number of cues
//   the rest   one delta for each cue, as deltas.stet describes
//
// `pack` and `unpack` here are the plain versions, which hold a whole table. The commands work in
// pieces, and the tests compare them with these.
must not panic

import leb128
import ./bulk
import ./deltas
import ./ticks { Micros, Rate, Tick, is_within_half_a_tick, nearest_ticks }

const magic: [u8; 4] = ['C', 'U', 'E', 1]

pub const max_header_size = magic.size + 2 * leb128.max_size

pub data Header { rate: Rate, count: u64, size: Size }

pub data Table { rate: Rate, ticks: List<Tick> }

pub type Damage =
  | not_a_table
  | bad_header
  | bad_delta(cue: Int)
  | wrong_count(stated: u64, found: Size)

Damage is Shown {
  fn text(self) -> LogLine {
    match self {
      :not_a_table => "this isn't a packed cue table of version 1"
      :bad_header => "the header is cut short, or its rate or count is impossible"
      :bad_delta(cue) => "the delta of cue {cue} is cut short or too large"
      :wrong_count(stated, found) =>
        "the header's count of cues is {stated}, but the table has {found}"
    }
  }
}

spec fn encoding(rate: Rate, ticks: [Tick]) -> [u8] {
  magic[..] + leb128.encoding(rate) + leb128.encoding(ticks.size) + deltas.encoding(ticks, 0)
}

pub fn pack(times: [Micros], rate: Rate) -> List<u8> {
  proved require times.is_sorted()
  claim result == encoding(rate, nearest_ticks(times, rate))

  var out = header_bytes(rate, times.size)
  out.append(bulk.encode(nearest_ticks(times, rate)))
  out
}

pub fn header_bytes(rate: Rate, count: Size) -> List<u8> {
  var out = List<u8>()
  out.extend(magic)
  leb128.put(edit out, u64(rate))
  leb128.put(edit out, u64(count))
  out
}

pub fn unpack(bytes: [u8]) -> Table fails Damage {
  claim every rate: Rate, ticks: List<Tick> {
    if ticks.is_sorted() and bytes == encoding(rate, ticks) {
      succeeds and result.rate == rate and result.ticks == ticks
    }
  }

  header = read_header(bytes)
  ticks = deltas.decode(bytes[header.size..]) catch e { fail :bad_delta(e.cue) }
  if ticks.size != header.count { fail :wrong_count(header.count, ticks.size) }
  Table { rate: header.rate, ticks }
}

pub fn read_header(bytes: [u8]) -> Header fails Damage {
  if not bytes.starts_with(magic) { fail :not_a_table }
  var at = magic.size
  stated_rate = leb128.read(bytes, edit at) else fail :bad_header
  rate = Rate.of(stated_rate) else fail :bad_header
  count = leb128.read(bytes, edit at) else fail :bad_header
  Header { rate, count, size: at }
}

// From end to end, no cue is lost, added, reordered or moved by more than half a tick. Nothing
// calls this: it's here to be proved.
pub fn every_cue_comes_back_on_time(times: [Micros], rate: Rate) -> ProofOnly<Bool> {
  proved require times.is_sorted()
  claim succeeds and result

  unpacked = unpack(pack(times, rate))
  proof_only(
    unpacked.rate == rate
      and unpacked.ticks == nearest_ticks(times, rate)
      and unpacked.ticks.size == times.size
      and every i, tick in unpacked.ticks { is_within_half_a_tick(tick, times[i], rate) },
  )
}
