# Cue Table Packer

`cuepack` turns a list of cue start times in microseconds into a compact table of ticks for a
playback controller. Each tick is rounded from the running time, so errors never add up.

    stet build -o tmp/cuepack
    printf '0\n1504000  # house to half\n9000000\n' > tmp/show.txt
    tmp/cuepack pack tmp/show.txt --rate 100 --out tmp/show.cue
    tmp/cuepack unpack tmp/show.cue

That packs to 11 bytes, and prints each cue's tick and when that tick plays:

    # 3 cues at 100 Hz
    # tick	microseconds
    0	0
    150	1500000
    900	9000000

A cue list has one start time on each line, in order, from 0 to 2^63 - 1. Blank lines are skipped,
and `#` starts a comment, which isn't packed. A UTF-8 byte order mark is skipped at the very start of
the list, and nowhere else. The rate is from 1 to 1,000,000 ticks a second. The exit code is 1 for a
mistake in a list or a damaged table, and 2 for a wrong argument, a file that can't be read or
written, or one that another program writes into while it's being read.

## The format

| Bytes | Meaning |
|-|-|
| `43 55 45 01` | "CUE", and version 1 |
| a varint | the rate, in ticks per second |
| a varint | the number of cues |
| for each cue, `00` to `fe` | its delta in ticks from the cue before, or from 0 for the first |
| or `ff` and a varint | the escape, and a delta of 255 or more |

A varint is unsigned LEB128: seven bits to a byte, lowest first, with the top bit set if another
byte follows. There's no checksum, so a changed byte can shift later cues without being noticed.

## The bench

    tmp/cuepack bench --long-gaps 5

This times the plain encoder against the bulk one that `pack` uses, on made-up tables of 8 to
1,000,000 cues, in which that percentage of gaps need the escape. Reading and rounding aren't timed.
On one Xeon with AVX-512, at 5%, the bulk encoder took about 0.5 ns a cue from 1,000 cues up, which
was 3 to 4 times as fast. It's slower on a few cues, and 1.4 times slower if every gap is long.

## Speed and memory

Both commands work through a long file in pieces, on several cores. These are for 50 seasons at
1,000 Hz, which is 50 million cues, on four cores of a Xeon with AVX-512, with the input cached.

| | Reads | Writes | Time | Memory |
|-|-|-|-|-|
| `pack` | 833 MB | 57 MB | 0.13 s | 14 MB |
| `unpack` to a new file | 57 MB | 1,447 MB | 0.35 s | 18 MB |

Just writing that listing takes the system 0.30 s. `pack` is fastest on lines that start with a time
of up to 16 digits, and several times slower on indented ones, or with a blank line after each. The
table is held in memory if either command reads from a pipe, or if `--out` is a pipe or a link.

## What's proved

These hold for every rate and every list of times that's in order, unless memory runs out.

- Each time is rounded to within half a tick, by the plain rounding and by the fast one in `pack`.
- The bulk encoder's bytes are identical to the plain encoder's.
- A delta up to 254 takes one byte, and every larger one is written with the escape.
- With the plain versions of packing and unpacking, which hold a whole table, unpacking succeeds and
  gives back the rate and the same ticks in the same order. The commands use faster code, and that
  it agrees with those is only tested.

It's also proved that times that are out of order never reach the encoder, and that no input can
crash the code that parses lines, rounds, encodes, decodes or writes a listing's lines, short of a
list of 2^56 lines. That leaves out the code that cuts files into pieces and hands them to cores.

## What's only tested

- That `pack` and `unpack` give the plain versions' bytes, listing and errors, wherever the pieces
  are cut. That covers the fast reading of lines, the joining of sections, the check of a table, and
  the fast decoding and printing.
- Reading the right times from a cue list's text, and what `unpack` prints.
- That a table that's cut short or has extra cues is refused, as is one that's rewritten in place
  while it's being read.
- That a mistake in the list keeps the old output file, and that a kill, a power cut or a failing
  disk leaves either the old file or the whole new one.
- That the built program's bytes and listing match a separate model of the format, on a million cues.
- The bench's tables and figures.
