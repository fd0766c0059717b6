// Plain versions of writing and reading a table, which hold all of it at once. No command calls
// them: they are what the tests compare the commands with. Both are proved to follow packed.stet's
// `encoding` and `ticks_of`, as the commands are.
must not panic

import crc
import ./bulk
import ./deltas
import ./packed { Damage }
import ./rates { Rate }
import ./ticks { Micros, Tick, Timing, nearest_ticks }

pub data Table { rate: Rate, ticks: List<Tick>, has_checksum: Bool }

pub fn write(times: [Micros], rate: Rate) -> List<u8> {
  proved require times.is_sorted()
  claim result == packed.encoding(rate, nearest_ticks(times, Timing { rate }))

  var out = packed.header_bytes(rate, times.size)
  out.append(bulk.encode(nearest_ticks(times, Timing { rate })))
  out.put_le32(crc.crc32(0, out))
  out
}

pub fn read(bytes: [u8]) -> Table fails Damage {
  claim succeeds == (packed.ticks_of(bytes) is not none)
  claim if succeeds {
    packed.ticks_of(bytes) == some(result.ticks)
      and packed.header_of(bytes)?.rate == some(result.rate)
  }

  claim every rate: Rate, ticks: List<Tick> {
    if ticks.is_sorted() and bytes == packed.encoding(rate, ticks) {
      succeeds and result.rate == rate and result.ticks == ticks
    }
  }

  header = packed.read_header(bytes)
  end = header.body_end(bytes.size)
  if header.has_checksum and bytes.le32(end) != some(crc.crc32(0, bytes[..end])) {
    fail :wrong_checksum
  }

  ticks = deltas.decode(bytes[header.size..end]) catch e { fail :bad_delta(e.cue) }
  if ticks.size != header.count { fail :wrong_count(header.count, ticks.size) }
  Table { rate: header.rate, ticks, has_checksum: header.has_checksum }
}
