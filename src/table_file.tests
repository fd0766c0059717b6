import system { FakeDisk }
import tasks
import ./plain_table
import ./rates { Rate }

with Fs, Disk, FileInfo, FileControl = FakeDisk.new()

test "nothing is read from a table once it has been written to" {
  io.save("show.cue", plain_table.write([0, 1000, 2000], Rate.whole(1000)))
  table = TableFile.open("show.cue", 0)
  Layout { header, end } = table.check(2)
  expect table.read(header.size, end) == [0, 1, 1]

  _ = tasks.sleep(1s)
  file = io.open_to_write("show.cue")
  if each(true, false) { file.write_at(header.size, [9]) } else { file.resize(header.size) }
  expect table.read(header.size, end) fails io.Error { reason: :changed, .. }
}
