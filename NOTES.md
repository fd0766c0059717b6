# Notes

## Open questions
- **May a cue start before the one above it?** SPEC.md doesn't say. A controller plays its table in
  order, so this is taken for a typing mistake, and the list is refused. It isn't sorted, since that
  would silently renumber the cues.
- **Is the rate always a whole number of ticks a second?** It's taken to be. A controller that runs
  at 29.97 would need a fraction in the header. Packing at 30 for it would drift by 3.6 s an hour.

## Rules that must always hold
1. Every cue plays within half a tick of its true time, however long the show.
2. Unpacking gives back the ticks that were packed: all of them, in the same order.
3. The fast encoder writes exactly the bytes that the plain encoder does.
4. A gap that fits in one byte takes one byte, and every other gap is written with the escape.
5. A cue list with a mistake in it is refused, and the packed table that was there before is kept.
6. A packed table that's cut short is refused, and never passes for a shorter show.

## Other rules
- A time that's exactly halfway between two ticks goes to the later one.
- Cues may share a time, or round to the same tick. Each is kept, with a delta of 0.
- A list with no cues is valid, and packs to just a header.
- `pack` refuses an `--out` that is the cue list itself, and replaces any other file without asking.
- A cue list of 2^56 lines or more is refused.
- A cue list's lines end with LF or CR LF. A CR anywhere else is refused, even in a comment.
- If another program writes into a cue list while `pack` reads it, so that it shrinks, grows or is
  rewritten, `pack` stops with exit code 2 and keeps the old table. Replacing the file doesn't
  disturb it. A write is noticed by the file's size and modification time, so one that keeps both
  is missed, here and in `unpack`.
- `unpack` prints no cues from a damaged table. It accepts a number that's written wider than it
  needs to be, though `pack` never writes one.
- `unpack` reads a table of over 1 MiB twice, to check it and then to print it. If another program
  writes into that file meanwhile, it stops with exit code 2, having printed only the start of the
  table that it checked. Replacing the file, as `pack` does, doesn't disturb it.
