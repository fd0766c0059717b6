# Notes

## Open questions
- **May the program keep the right to read any file?** package.stet gives it that, and not just its
  arguments, for two jobs: to ask whether the file behind `/dev/stdin` is open for writing, and to
  list the folder of `--out` for drafts. Narrowing it again would give up both. The right to change
  files is still for `--out` and its own drafts alone.

## Rules that must always hold
1. At any rate, every cue plays within half a tick of its true time, however long the show. That's
   the time when it's due: its listed time plus any delay.
2. Every table that `pack` writes is accepted, and gives back its exact rate and the ticks that were
   packed: all of them, in the same order. So does every version 1 table that it wrote before.
3. The fast encoder writes exactly the bytes that the plain encoder does.
4. A gap that fits in one byte takes one byte, and every other gap is written with the escape.
5. A cue list that has a mistake or no cues, or is known to be open for writing, is refused, and the
   packed table that was there before is kept. A NUL byte is a mistake wherever it is.
6. A packed table that's cut short anywhere is refused, and never passes for a shorter show.
7. If any one byte of a version 2 or 3 table is changed to any other value, `unpack` refuses the
   table and prints no cues.
8. A timecode names its cue's tick and no other: it's a label that isn't skipped, with exactly that
   many such labels before it.
9. A delay never loses, adds or reorders a cue.
10. With no delay, or a delay of 0, `pack` writes the same bytes as it did before it had `--delay`,
    and is as fast.
11. Removing drafts never disturbs a `pack` that's running, or any file but the table's own drafts.

## Other rules
- A cue that's due exactly halfway between two ticks goes to the later one.
- A fraction's two numbers have to be in range as they're written, so `2000000/2` is refused. They
  are plain digits, though a whole rate may have a `+` before it.
- A video rate is known by its value, so `60000/2002` has the same timecodes as `29.97`.
- Cues may share a time, or round to the same tick. Each is kept, with a delta of 0.
- Closed standard input is read as a list with no cues, so it gives exit code 1.
- The limit of 2^63 - 1 microseconds is on when a cue is due, and not on when its tick plays. A list
  that's delayed past it and also has a mistake may be refused for either.
- `pack` refuses an `--out` that is the terminal that the list comes from.
- `pack` removes its table's abandoned drafts before it reads the list, so it does that even if the
  list is then refused. It says nothing of a draft that it can't remove.
- If the disk fails just after the new table takes its name, `pack` keeps it but exits with 2.
- Spaces, tabs and form feeds around a time are ignored.
- A cue list of 2^56 lines or more is refused.
- A line with a NUL and another mistake is refused for the NUL.
- A list that's open for writing is refused for that, whatever it holds. That includes a descriptor
  which `pack` itself inherits, as after `3>> show.txt`.
- If another program writes into a cue list while `pack` reads it, so that it shrinks, grows or is
  rewritten, `pack` stops with exit code 2 and keeps the old table. Replacing the file doesn't
  disturb it.
- `unpack` prints no cues from a damaged table. It accepts a number that's written wider than it
  needs to be, though `pack` never writes one.
- A version 2 or 3 table with a whole header, a possible rate and a wrong checksum is refused for its
  checksum, whatever else is wrong with it. A right checksum excuses no other damage.
- The warning that a version 1 table has no checksum comes before its listing. A version 1 table
  that's refused, for damage or for a timecode that doesn't suit it, gets only the reason.
- `unpack` reads a table of over 1 MiB to check it, and then again to print it. If another program
  writes into that file meanwhile, it stops with exit code 2, having printed only the start of the
  table that it checked. Replacing the file, as `pack` does, doesn't disturb it.
