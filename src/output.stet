// Where a long list's table goes as it's packed.
must not panic

import crc
import file_changes
import io
import ./checksum { with_new_start }

pub trait Output {
  spec written(self) -> [u8]
  add(edit self, bytes: [u8]) fails io.Error {
    claim if succeeds { @written() == (old self).written() + bytes }
  }
}

// Holds the bytes in memory.
pub data Held { bytes: List<u8> = [] }

pub Held is Output {
  spec fn written(self) -> [u8] { @bytes }
  fn add(edit self, bytes: [u8]) { @bytes.extend(bytes) }
}

// Drops the bytes, when all that's wanted is to find a mistake.
pub data Dropped { bytes: ProofOnly<List<u8>> = proof_only([]) }

pub Dropped is Output {
  spec fn written(self) -> [u8] { @bytes }
  fn add(edit self, bytes: [u8]) { @bytes = proof_only(@bytes + bytes) }
}

// A file that takes the output's name once it's whole. Proofs take it to hold what it was given.
pub type Draft {
  writer: file_changes.Writer,
  bytes: ProofOnly<List<u8>>,
  size: Size = 0,
  pub readonly checksum: u32 = 0,
}
  claim @size == @bytes.size and @checksum == crc.crc32_of(0, @bytes)

const bytes_per_sync = 1 << 22

pub fn Draft.new(take writer: file_changes.Writer) -> Draft {
  Draft { writer, bytes: proof_only([]) }
}

pub Draft is Output {
  spec fn written(self) -> [u8] { @bytes }

  // The save ends with a sync. Syncing on the way too lets the disk work while the cores pack.
  fn add(edit self, bytes: [u8]) {
    claim file_changes.Writer.add.calls.size == 1
    claim before file_changes.Writer.add(_, data) { data == bytes }

    before = @writer.position()
    @writer.add(bytes)
    @size = Size.of(@size + bytes.size)
      else fail io.Error { path: @writer.name, reason: :too_large }
    proof crc.crc32_of_concatenation(0, @bytes, bytes)
    @bytes = proof_only(@bytes + bytes)
    @checksum = crc.crc32(@checksum, bytes)
    if @writer.position() / bytes_per_sync > before / bytes_per_sync { @writer.sync() }
  }
}

// `old_start` is what's there now, which the checksum has to forget.
pub fn Draft.overwrite_start(edit self, old_start: [u8], bytes: [u8]) {
  proved require old_start.is_prefix_of(@written()), bytes.size == old_start.size
  claim if succeeds { @written() == bytes + (old self).written()[bytes.size..] }
  claim file_changes.Writer.rewrite.calls.size == 1
  claim before file_changes.Writer.rewrite(_, at, data) { at == 0 and data == bytes }

  @writer.rewrite(0, bytes)
  rest: ProofOnly<List<u8>> = proof_only(@bytes[bytes.size..])
  @checksum = with_new_start(@checksum, old_start, bytes, @size - bytes.size, rest)
  @bytes = proof_only(bytes + rest)
}

pub fn Draft.into_writer(take self) -> file_changes.Writer { take @writer }
