# Notes

## Rules that must always hold
1. At any rate, every cue plays within half a tick of its true time, however long the show. That's
   the time when it's due: its listed time plus any delay.
2. No cue is lost, added or reordered, whatever the delay. Every table that `pack` writes is
   accepted, and gives back its exact rate and the ticks that were packed. So does every undamaged
   version 1 table.
3. The fast encoder writes exactly the bytes that the plain encoder does.
4. A gap that fits in one byte takes one byte, and every other gap is written with the escape.
5. A cue list that has a mistake or no cues, or is known to be open for writing, is refused, and the
   packed table that was there before is kept. A NUL byte is a mistake wherever it is.
6. `unpack` refuses a damaged table, and prints no cues from it. That includes a table that's cut
   short anywhere, and a version 2 or 3 table with any one byte changed to any other value.
7. A timecode names its cue's tick and no other: it's a label that isn't skipped, with exactly that
   many such labels before it.
8. Removing drafts never disturbs a `pack` that's running, or any file but the table's own drafts.

## Other rules

### Times and rates
- A cue that's due exactly halfway between two ticks goes to the later one.
- Cues may share a time, or round to the same tick. Each is kept, with a delta of 0.
- The limit of 2^63 - 1 microseconds is on when a cue is due, and not on when its tick plays.
- A fraction's two numbers have to be in range as they're written, so `2000000/2` is refused. They
  are plain digits, though a whole rate may have a `+` before it.
- A video rate is known by its value, so `60000/2002` has the same timecodes as `29.97`.

### Reading a list
- Spaces, tabs and form feeds around a time are ignored.
- Closed standard input is read as a list with no cues, so it gives exit code 1.
- A cue list of 2^56 lines or more is refused.
- A list that's open for writing is refused for that, whatever it holds. That includes a descriptor
  which `pack` itself inherits, as after `3>> show.txt`.
- A line with a NUL and another mistake is refused for the NUL. A list that's delayed too far and
  also has a mistake may be refused for either.

### Saving a table
- `pack` refuses an `--out` that is the terminal that the list comes from.
- `pack` removes its table's abandoned drafts before it reads the list, so it does that even if the
  list is then refused. It says nothing of a draft that it can't remove.
- If the disk fails just after the new table takes its name, `pack` keeps it but exits with 2.

### Unpacking
- A version 2 or 3 table with a whole header, a possible rate and a wrong checksum is refused for its
  checksum, whatever else is wrong with it.
- A version 1 table that's refused, for damage or for a timecode that doesn't suit it, gets only the
  reason, and no warning about its checksum.
- `unpack` reads a table of over 1 MiB to check it, and then again to print it. If another program
  writes into that file meanwhile, it has printed only the start of the table that it checked when it
  stops.
