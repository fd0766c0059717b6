// A packed table that's read a piece at a time, so that a long one needn't be held in memory.
import cores
import io
import leb128
import ./packed { Damage, Header }
import ./scan { Tally }
import ./ticks { Tick }

pub type TableFile { path: Path, pub readonly size: Size, contents: Contents }
type Contents = held(List<u8>) | on_disk(io.File, io.Stat)

// Only a regular file can be read twice, so anything else is held whole, whatever its size.
pub fn TableFile.open(path: Path, max_held_bytes: Size) -> TableFile {
  if io.stat(path) is some(found) and found.kind is :file and found.size > max_held_bytes {
    file = io.open(path)
    stat = file.stat()
    return TableFile { path, size: stat.size, contents: :on_disk(file, stat) }
  }

  bytes = io.read(path)
  TableFile { path, size: bytes.size, contents: :held(bytes) }
}

// Returns the bytes in from..to that are before the table's end. It fails if the file has been
// written to since it was opened, so all that it returns belongs to one table.
pub fn TableFile.read(self, from: Size, to: Size) -> List<u8> {
  require from <= to, from <= @size

  end = min(to, @size)
  match @contents {
    :held(bytes) => bytes[from..end].list()
    :on_disk(file, stat) => {
      bytes = file.read_exact(from, end - from) else fail @changed()
      if file.stat() != stat { fail @changed() }
      bytes
    }
  }
}

pub fn TableFile.changed(self) -> io.Error { io.error(@path, :changed) }

// Returns the header, or fails as packed.unpack would. The pieces are tallied on all cores.
pub fn TableFile.check(self, piece_size: Size) -> Header fails Damage | io.Error {
  require piece_size > 0

  header = packed.read_header(@read(0, packed.max_header_size))
  starts =
    List.filled_by((@size - header.size).ceil_div(piece_size), i => header.size + i * piece_size)
  tallies = cores.map(starts, start => scan.tally(@piece(header, start, piece_size)))

  var total = Tally {}
  for i, tally in tallies {
    total = tally?.after(total) else {
      // The damage is in this piece, at the first delta that can't be decoded.
      var ticks = List<Tick>()
      _ = scan.decode_some(edit ticks, @piece(header, starts[i], piece_size), total.last_tick)
      fail Damage.bad_delta(total.cues + ticks.size + 1)
    }
  }

  if total.cues != header.count { fail Damage.wrong_count(header.count, total.cues) }
  header
}

// Returns about `size` bytes from about `start`. Both ends are moved back to where a delta starts.
fn TableFile.piece(self, header: Header, start: Size, size: Size) -> List<u8> {
  from = max(start - leb128.max_size, header.size)
  var bytes = @read(from, start + size)
  first = scan.delta_start_near_end(bytes[..start - from])
  if start + size < @size { bytes.truncate(scan.delta_start_near_end(bytes)) }
  bytes.remove_range(0, first)
  bytes
}
