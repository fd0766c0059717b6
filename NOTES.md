# Notes

## Open questions
- **May a cue start before the one above it?** SPEC.md doesn't say. A controller plays its table in
  order, so this is taken for a typing mistake, and the list is refused. It isn't sorted, since that
  would silently renumber the cues.
- **Is the rate always a whole number of ticks a second?** It's taken to be. A controller that runs
  at 29.97 would need a fraction in the header. Packing at 30 for it would drift by 3.6 s an hour.
- **Should a table have a checksum?** It has none, so a flipped bit usually moves every later cue
  and isn't noticed: `unpack` accepted 1,665 of the 1,792 single flips of a 200-cue table. A CRC
  would take four more bytes, and a version 2 of the format, which controllers would have to read.
- **Must a write that keeps a file's size and modification time be noticed?** It's missed, so either
  command can give a mix of old and new, and exit with 0. That takes a writer that maps the file or
  puts its time back, or a disk with a coarse clock, such as FAT. `unpack` could hold a long table
  in memory, or hash it in one more pass. `pack` can't tell a half-written list from a whole one,
  unless its writer replaces the file or takes a lock.
- **Should a cue list have to mark its end?** It needn't, so one that's cut short, as when a pipe's
  writer dies, packs as a shorter show or an empty one, and replaces the old table. A closing line
  would catch that, but every list would need one.

## Rules that must always hold
1. Every cue plays within half a tick of its true time, however long the show.
2. Unpacking gives back the ticks that were packed: all of them, in the same order.
3. The fast encoder writes exactly the bytes that the plain encoder does.
4. A gap that fits in one byte takes one byte, and every other gap is written with the escape.
5. A cue list with a mistake in it is refused, and the packed table that was there before is kept.
6. A packed table that's cut short is refused, and never passes for a shorter show.

## Other rules
- A time that's exactly halfway between two ticks goes to the later one.
- Cues may share a time, or round to the same tick. Each is kept, with a delta of 0.
- A list with no cues is valid, and packs to just a header.
- `pack` refuses an `--out` that is the cue list itself, or the terminal or socket that the list
  comes from. It replaces any other file without asking.
- A `pack` that's interrupted can leave a hidden draft beside `--out`. The next one removes it.
- If the disk fails just after the new table takes its name, `pack` keeps it but exits with 2.
- Spaces, tabs and form feeds around a time are ignored.
- A cue list of 2^56 lines or more is refused.
- A cue list's lines end with LF or CR LF. A CR anywhere else is refused, even in a comment.
- If another program writes into a cue list while `pack` reads it, so that it shrinks, grows or is
  rewritten, `pack` stops with exit code 2 and keeps the old table. Replacing the file doesn't
  disturb it. A write is noticed by the file's size and modification time, so one that keeps both
  is missed, here and in `unpack`.
- `unpack` prints no cues from a damaged table. It accepts a number that's written wider than it
  needs to be, though `pack` never writes one.
- `unpack` reads a table of over 1 MiB twice, to check it and then to print it. If another program
  writes into that file meanwhile, it stops with exit code 2, having printed only the start of the
  table that it checked. Replacing the file, as `pack` does, doesn't disturb it.
