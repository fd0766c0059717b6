// A packed table that's read a piece at a time, so that a long one needn't be held in memory.
must not panic

import cores
import crc
import io
import leb128
import ./deltas
import ./packed { Damage, Header }
import ./scan { Tally }
import ./ticks { Tick }
import ./watched_file { WatchedFile }

pub type TableFile { path: Path, pub readonly size: Size, contents: Contents }
  claim if @contents is :held(bytes) { bytes.size == @size }

type Contents = held(List<u8>) | on_disk(WatchedFile)

// Whether the table is these bytes, and every read of it so far has agreed with them.
pub spec fn TableFile.holds(self, bytes: [u8]) -> Bool {
  bytes.size == @size and match @contents {
    :held(held) => held == bytes
    :on_disk(watched) => io.holds(watched.file.name, bytes)
  }
}

// Whether every read of the file so far, whole or in part, has agreed with these bytes.
pub spec fn file_holds(path: Path, bytes: [u8]) -> Bool {
  io.holds(path.display(), bytes)
    and every io.read(from) returned got { from != path or got == bytes }
}

// Only a regular file can be read twice, so anything else is held whole, whatever its size.
pub fn TableFile.open(path: Path, max_held_bytes: Size) -> TableFile {
  claim every bytes: List<u8> {
    if succeeds and file_holds(path, bytes) { result.holds(bytes) }
  }

  if io.stat(path) is some(found) and found.kind is :file and found.size > max_held_bytes {
    watched = WatchedFile.open(path)
    return TableFile { path, size: watched.file.size(), contents: :on_disk(watched) }
  }

  bytes = io.read(path)
  TableFile { path, size: bytes.size, contents: :held(bytes) }
}

// Returns the bytes in from..to that are before the table's end. It fails if the file has been
// written to since it was opened, so all that it returns belongs to one table.
pub fn TableFile.read(self, from: Size, to: Int) -> List<u8> {
  require from <= to, from <= @size
  claim never uses files except [files.read]
  claim if succeeds { result.size == min(to, @size) - from }
  claim every bytes: List<u8> {
    if succeeds and @holds(bytes) { result == bytes[from..min(to, @size)] }
  }

  end = min(to, @size)
  match @contents {
    :held(bytes) => bytes[from..end].list()
    :on_disk(watched) => watched.read_exact(from, end - from)
  }
}

pub fn TableFile.changed(self) -> io.Error { io.error(@path, :changed) }

// A table's header, and where its deltas end.
pub data Layout { header: Header, end: Size }

pub spec fn Layout.body(self, bytes: [u8]) -> [u8] { bytes.slice(@header.size, @end) else [] }

pub spec fn Layout.is_of(self, bytes: [u8]) -> Bool {
  packed.header_of(bytes) == some(@header)
    and @header.size <= @end <= bytes.size
    and packed.body_of(bytes, @header) == some(@body(bytes))
}

// Fails as plain_table.read would.
pub fn TableFile.check(self, piece_size: Size) -> Layout fails Damage | io.Error {
  require piece_size > 0
  claim if succeeds {
    result.header.count <= Size.largest() and result.end <= @size
  }

  claim never uses files except [files.read]
  claim every bytes: List<u8> {
    if succeeds and @holds(bytes) { result.is_of(bytes) and packed.ticks_of(bytes) is not none }
  }

  claim every bytes: List<u8> {
    if fails Damage and @holds(bytes) { packed.ticks_of(bytes) is none }
  }

  first_bytes = @read(0, packed.max_header_size)
  prove every bytes: List<u8> {
    if @holds(bytes) { packed.header_of(bytes) == packed.header_of(first_bytes) }
  } by {
    packed.header_is_at_start(bytes)
  }

  header = packed.read_header(first_bytes)
  end = header.body_end(@size)
  if header.has_checksum {
    stated = @read(end, @size).le32(0)
    if stated != some(@checksum(end, piece_size)) { fail Damage.wrong_checksum }
  }

  layout = Layout { header, end }
  cues = @count_cues(layout, piece_size)
  if cues != header.count { fail Damage.wrong_count(header.count, cues) }
  layout
}

// The CRC-32 of the bytes before `end`.
fn TableFile.checksum(self, end: Size, piece_size: Size) -> u32 {
  proved require end <= @size, piece_size > 0
  claim every bytes: List<u8> {
    if succeeds and @holds(bytes) { result == crc.crc32_of(0, bytes[..end]) }
  }

  var checksum: u32 = 0, at = 0
  while at < end {
    piece = @read(at, min(at + piece_size, end))
    checksum = crc.crc32(checksum, piece)
    at += piece.size
  }

  checksum
}

// Fails if a delta is damaged. The pieces are tallied on all cores.
fn TableFile.count_cues(self, layout: Layout, piece_size: Size) -> Size fails Damage | io.Error {
  proved require layout.header.size <= layout.end <= @size, piece_size > 0
  claim every bytes: List<u8> {
    if succeeds and @holds(bytes) {
      deltas.decoding(layout.body(bytes), 0) is some(ticks) and ticks.size == result
    }
  }

  claim every bytes: List<u8> {
    if fails Damage and @holds(bytes) { deltas.decoding(layout.body(bytes), 0) is none }
  }

  first = layout.header.size
  starts = List.filled_by((layout.end - first).ceil_div(piece_size), i => first + i * piece_size)
  tallies = cores.map(starts, start => scan.tally(@piece(layout, start, piece_size)))
  prove every bytes: List<u8> {
    if @holds(bytes) {
      every i in 0..starts.size {
        scan.is_tally_of(tallies[i], piece_of(layout.body(bytes), i * piece_size, piece_size))
      }
    }
  }

  var total = Tally {}
  for i, tally in tallies {
    invariant every bytes: List<u8> {
      if @holds(bytes) {
        scan.is_tally_of(total, before_piece(layout.body(bytes), i * piece_size))
      }
    }

    prove every bytes: List<u8> {
      if @holds(bytes) {
        scan.is_tally_of(
          tally?.after(total),
          before_piece(layout.body(bytes), (i + 1) * piece_size),
        )
      }
    } by {
      one_more_piece(layout.body(bytes), i * piece_size, piece_size, total, tally)
    }

    prove every bytes: List<u8> {
      if @holds(bytes) and tally?.after(total) is none {
        deltas.decoding(layout.body(bytes), 0) is none
      }
    } by {
      damage_is_no_accident(layout.body(bytes), (i + 1) * piece_size)
    }

    total = tally?.after(total) else {
      // The damage is in this piece, at the first delta that can't be decoded.
      var ticks = List<Tick>()
      _ = scan.decode_some(edit ticks, @piece(layout, starts[i], piece_size), total.last_tick)
      fail Damage.bad_delta(total.cues + ticks.size + 1)
    }
  }

  total.cues
}

// Returns about `size` bytes from about `start`. Both ends are moved back to where a delta starts.
fn TableFile.piece(self, layout: Layout, start: Size, size: Size) -> List<u8> {
  proved require layout.header.size <= start < layout.end <= @size, size > 0
  claim every bytes: List<u8> {
    if succeeds and @holds(bytes) {
      result == piece_of(layout.body(bytes), start - layout.header.size, size)
    }
  }

  from = max(start - leb128.max_size, layout.header.size)
  var bytes = @read(from, min(start + size, layout.end))
  first = scan.delta_start_near_end(bytes[..start - from])
  if start + size < layout.end { bytes.truncate(scan.delta_start_near_end(bytes)) }
  bytes.remove_range(0, first)
  bytes
}

// Where one piece of the deltas ends and the next begins, if they're cut at about `at`.
spec fn piece_start(body: [u8], at: Int) -> Int {
  claim 0 <= result <= body.size

  if at >= body.size { body.size } else { scan.cut_before(body, max(at, 0)) }
}

spec fn piece_of(body: [u8], start: Int, size: Int) -> [u8] {
  body[piece_start(body, start)..max(piece_start(body, start), piece_start(body, start + size))]
}

spec fn before_piece(body: [u8], start: Int) -> [u8] { body[..piece_start(body, start)] }

proof fn one_more_piece(body: [u8], start: Int, size: Int, total: Tally, tally: Tally?) {
  require start >= 0, size > 0, body.size <= Size.max_items()
  require scan.is_tally_of(total, before_piece(body, start)),
    scan.is_tally_of(tally, piece_of(body, start, size))
  claim scan.is_tally_of(tally?.after(total), before_piece(body, start + size))

  scan.damage_stays(before_piece(body, start), piece_of(body, start, size))
}

// Cutting the deltas doesn't damage them.
proof fn damage_is_no_accident(body: [u8], start: Int) {
  claim if deltas.decoding(body, 0) is not none {
    deltas.decoding(before_piece(body, start), 0) is not none
  }

  if deltas.decoding(body, 0) is not none and start < body.size {
    scan.cut_splits_no_delta(body, max(start, 0), piece_start(body, start), 0)
  }
}
