# Cue Table Packer

`cuepack` turns a list of cue start times in microseconds into a compact table of ticks for a
playback controller. Each tick is rounded from the running time, so errors never add up.

    stet build -o tmp/cuepack
    printf '0\n1504000  # house to half\n9000000\n' > tmp/show.txt
    tmp/cuepack pack tmp/show.txt --rate 100 --out tmp/show.cue
    tmp/cuepack unpack tmp/show.cue

That packs to 15 bytes, and prints each cue's tick and when that tick plays:

    # 3 cues at 100 Hz
    # tick	microseconds
    0	0
    150	1500000
    900	9000000

A cue list has one start time on each line, in order, from 0 to 2^63 - 1, and has at least one.
Blank lines are skipped, and `#` starts a comment, which isn't packed. Only LF ends a line, with or
without a CR before it, so a form feed or U+2028 doesn't end a comment. A NUL byte or any other CR
is a mistake, even in a comment. A UTF-8 byte order mark is skipped at the very start of the list,
and nowhere else. `--out` replaces a file even if it isn't a table, unless it's the list's own file.

| Exit code | Meaning |
|-|-|
| 1 | a mistake in a list, a list with no cues, a cue that's delayed too far, or a damaged table |
| 2 | a wrong argument, a file that can't be read or written, a list that a program still has open for writing, or a file that's written into while it's being read |
| 102 | memory, threads or open files ran out |

A list that's refused leaves the old table as it was. Standard output counts as a file, but if its
reader has gone, as after `| head`, the program ends quietly by SIGPIPE.

## Rates

`--rate` is in ticks a second, and takes one of these. Any other decimal is refused, so write 12.5 as
a fraction.

- A whole number from 1 to 1,000,000.
- A fraction of two such numbers, the first no smaller than the second, such as `25/2`. It's reduced
  to lowest terms, so `50/2` is just `25`.
- A video rate: `23.976`, `29.97` or `59.94`, spelled just so. They mean 24000/1001, 30000/1001 and
  60000/1001.

## Timecode

    tmp/cuepack pack tmp/show.txt --rate 29.97 --out tmp/show.cue
    tmp/cuepack unpack tmp/show.cue --timecode drop

That adds a third column, to a table of any version:

    # 3 cues at 30000/1001 Hz
    # tick	microseconds	timecode
    0	0	00:00:00;00
    45	1501500	00:00:01;15
    270	9009000	00:00:09;00

One tick is one frame, and tick 0 has the first label. Hours have at least two digits, and never wrap
around.

- `non-drop` gives `HH:MM:SS:FF`. It's for whole rates up to 100, which have that many frames to a
  second, and for the three video rates, which count 24, 30 and 60.
- `drop` gives `HH:MM:SS;FF`, and is only for 29.97 and 59.94. It skips frame labels 00 and 01 (00 to
  03 at 59.94) in the first second of every minute, except minutes 00, 10, 20, 30, 40 and 50. Only
  labels are skipped, never ticks.

A style that doesn't suit the table's rate gives exit code 2 and no listing, even if there are no
cues. A damaged table gives exit code 1 instead.

## Delaying a show

    tmp/cuepack pack tmp/show.txt --rate 100 --out tmp/show.cue --delay 2000000

`--delay` is a whole number of microseconds from 0 to 2^63 - 1, and is 0 if it's left out. Each cue
is due that long after its listed time, so this example's ticks are 200, 350 and 1100. The table
doesn't record the delay, and `unpack` lists the delayed ticks, with their times and timecodes.

- The table is the one that you'd get by adding the delay to every line. A delay that's a whole
  number of ticks changes only the first cue's delta. Any other may also change a gap by one tick,
  and isn't refused, because each cue stays within half a tick of when it's due.
- If a cue would be due after 2^63 - 1 microseconds, `pack` exits with 1 and keeps the old table.
- To start at timecode 01:00:00:00, use 3600000000 at a whole rate, and 3603600000 at a video rate.
  For 01:00:00;00 in drop timecode, use 3599996400.

## Limits

- A cue that starts before the one above it is a mistake, and the list is refused. It isn't sorted.
- **A file that was cut short packs as a shorter show, and so does a pipe whose writer dies.** A cue
  list doesn't mark its end, so if a cue came, `pack` takes what came for the whole list, replaces
  the old table and exits with 0. To be safe, write the list to a file, and pack that once its writer
  has succeeded.
- **`pack` can't always tell that a list is still open for writing,** and then packs what's there.
  Only Linux can tell, and only of a file on a local disk that's your own, or anyone's if you're
  root. A link is followed, as is `/dev/stdin` after `< show.txt`, unless the file has been deleted
  or is in a folder that you can't enter. An export that closes the file between its writes isn't
  seen either. A pipe, or a file that's only open for reading, is never refused for this.
- A write into a file that's being read is noticed by the file's size and modification time. One
  that keeps both may be missed, and either command can then give a mix of old and new, and exit
  with 0. That takes a writer that maps the file or puts its time back, or a disk with a coarse
  clock, such as FAT. Replacing the file is always safe.
- A terminal or serial port has to be in raw mode to receive a table unchanged.
- A socket on standard input isn't read.
- The program may read any file, so that `pack` can look up the file behind `/dev/stdin` and list the
  folder of `--out`, but it may change only `--out` and its drafts.

## Drafts

`pack` writes a hidden draft beside the table, and renames it once it's whole. For `show.cue`, that's
`.show.cue.HASH.saving~` or `.show.cue.HASH-N.saving~`, where HASH is 16 hex digits. An interrupted
`pack` can leave its draft. The next `pack` to the same file removes all such drafts, and leaves
those of packs that are still running.

A draft can stay if the next `pack` may not list the folder or remove the draft, or if the disk has
no locks. It's safe to delete one whenever no `pack` to that table is running.

## The format

| Bytes | Meaning |
|-|-|
| `43 55 45` | "CUE" |
| `02` or `03` | the version: 2 for a whole rate, and 3 for any other |
| a varint | the rate in ticks per second, or in version 3 its numerator, from 1 to 1,000,000 |
| a varint | the number of cues |
| in version 3 only, a varint | the rate's denominator |
| for each cue, `00` to `fe` | its delta in ticks from the cue before, or from 0 for the first |
| or `ff` and a varint | the escape, and a delta of 255 or more |
| the last 4 bytes | the checksum: the CRC-32 of every byte before them, from the `43` on, lowest byte first |

A varint is unsigned LEB128: seven bits to a byte, lowest first, with the top bit set if another
byte follows. It has at most 10 bytes, and fits in 64 bits. A cue's tick is the sum of the deltas up
to its own, which is at most 2^63 - 1. It plays at tick × denominator / numerator seconds, where the
denominator is 1 unless the table gives one.

The CRC-32 is that of gzip and zip. Its polynomial is `04c11db7`, and it takes each byte's lowest bit
first, so the code uses that reversed. In unsigned 32-bit numbers:

    crc = 0xffffffff
    for each byte before the last four:
        crc = crc xor byte
        8 times: crc = (crc >> 1) xor (0xedb88320 if crc's lowest bit was set, else 0)
    crc = crc xor 0xffffffff

That gives `cbf43926` for the text `123456789`. It gives `c279781b` for the first example above, whose
table is `43 55 45 02 64 03 00 96 ff ee 05 1b 78 79 c2`. At 29.97, the same list packs to
`43 55 45 03 b0 ea 01 03 e9 07 00 2d e1 6d 0d 60 d2`. `pack` no longer writes a table with no cues,
but `unpack` still lists one, such as `43 55 45 02 64 00 18 4b 22 66`.

A table is damaged if its checksum is wrong. A right one excuses nothing: the rate has to be in
range, and exactly the stated number of deltas has to fill the space up to the checksum. In version
3, the denominator has to be at least 2, be less than the numerator and have no factor in common
with it, so 25/1, 60/2 and 6/4 are damage. `unpack` prints no cues from a damaged table. The
checksum catches accidents, and not forgery.

`pack` no longer writes version 1, which is like version 2 but has `01` for its fourth byte and ends
after its last delta, so a changed byte can shift later cues without being noticed. `unpack` still
lists it, with a warning on standard error that it has no checksum. Any other version is refused. A
controller that reads version 1 too has to refuse bytes after such a table's last delta, or a `02`
or `03` that's damaged into `01` would turn its check off.

## The bench

    tmp/cuepack bench --long-gaps 5

This times the plain encoder against the bulk one that `pack` uses, on made-up tables of 8 to
1,000,000 cues, in which that percentage of gaps need the escape. Reading and rounding aren't timed.
On one Xeon with AVX-512, at 5%, the bulk encoder took about 0.5 ns a cue from 1,000 cues up, which
was 3 to 4 times as fast. It's slower on a few cues, and 1.4 times slower if every gap is long.

## Speed and memory

Both commands work through a long file in pieces, on several cores. These are for 50 seasons at
1,000 Hz, which is 50 million cues, on four cores of a Xeon with AVX-512, with the input cached.

| | Reads | Writes | Time | Memory |
|-|-|-|-|-|
| `pack` | 833 MB | 57 MB | 0.13 s | 14 MB |
| `unpack` to a new file | 57 MB | 1,447 MB | 0.35 s | 18 MB |

Just writing that listing takes the system 0.30 s. The times were measured without the checksum,
which adds 5 to 10% to each, and no memory. `pack` is fastest on lines that start with a time
of up to 16 digits, and several times slower on indented ones, or with a blank line after each. The
table is held in memory if either command reads from a pipe, or if `--out` is a pipe or a link.
Each line of a list is held whole, so a file with no line feeds takes its own size in memory.

A delay takes no more memory, and about the same time. Looking for drafts takes about 0.02 s for each
100,000 files in the table's folder.

Fractional rates and timecodes take plainer code, and no more memory. On 50 million cues at 29.97,
`pack` took 0.26 s. With the listing thrown away, `unpack` took 1 s, or 2 s with timecodes, against
0.2 s at a whole rate.

## What's proved

These rules are proved of the code that the commands run, for every rate, every delay and every file
of up to 2^48 bytes, unless memory runs out. All but the last two suppose that no other program
writes into the file while it's read. Such a write isn't always noticed: see [Limits](#limits).

- **Reading a list.** A time is read as it's written, whatever spaces go with it, or comment
  without a NUL or a CR, and no digit before a `#` is ignored. A long list is read in pieces, and no
  line is lost or read twice where two meet.
- **Packing.** `pack` saves a table only if the list has at least one cue, no NUL byte or other
  mistake, and no cue that's due after 2^63 - 1 microseconds. The table has the rate and every cue,
  in order, each within half a tick of its listed time plus the delay. A delta up to 254 takes one
  byte, and every larger one is written with the escape. The table ends with the CRC-32 of all
  before it.
- **Delay.** A delay that's a whole number of ticks changes no gap between cues, and any other
  changes none by more than one tick.
- **Unpacking.** A table that `pack` saved gives back its exact rate and the same ticks in the same
  order, and so does an undamaged one that it saved as version 1. A finished listing has the heading
  and then one line for each cue, with the tick, its time to the nearest microsecond and any
  timecode. The warning that there's no checksum comes before every version 1 listing, and no other.
- **Timecode.** A cue's timecode is never a skipped label, and counting the labels before it,
  without the skipped ones, gives its tick. So no two ticks share a timecode. That each style and
  rate has the right number of frames and of skipped labels is only tested.
- **Damage.** A table that's cut short anywhere, or has anything added to its end, is refused. So is
  a version 2 or 3 table with a wrong checksum, or with any one byte changed to any other value, and
  a version 3 table whose fraction `pack` wouldn't write. `unpack` prints nothing from a damaged
  table, and never calls a sound one damaged.
- **The fast code** gives just what the plain code does, for reading lines, rounding, encoding,
  checking a table's deltas and writing a listing's lines.
- **No input can crash** the code that packs or unpacks. That leaves out the bench, and the lines
  that read the command line and report a file's error.
- **No input can hang** the work on a piece of a file once it's been read: packing its lines,
  checking or decoding its deltas, and writing a listing's lines. That the commands get through all
  the pieces and finish is only tested.

The proofs leave out these things.

- **The command line and the exit code.** It's only tested that the files, rate, delay and style
  that you give are the ones that are used. It's also only tested that a file which can't be read or
  written gives exit code 2, and never 0, and that nothing gives 2 without a real reason.
- **The last step of writing.** The proofs follow the bytes to the few lines that hand them to the
  system: `write_table` in after_packing.stet, `write_draft` in while_packing.stet, `Draft` in
  output.stet, and `Printer` in listing.stet. That the file or standard output then has those bytes
  and no others is only tested.
- **That a good long list is accepted.** A list from a pipe, or in a file of up to 4 MiB, is proved
  to be refused for a mistake, for its delay or for having no cues only when there's cause. For a
  longer file, that's only tested.
- **Stet's library.** The proofs trust it to read files, to work out a CRC-32 and to join the cores'
  work in order. That its CRC-32 is the same as zlib's is tested.

## What's only tested

Besides the gaps that are named above:

- The wording of errors, which mistake or damage is named, and the number of its line or cue.
- That the warning for version 1 reaches standard error, and that a whole version 2 or 3 table puts
  nothing there.
- That a refused list keeps the old output file, and that a kill, a power cut or a failing disk
  leaves either the old file or the whole new one.
- That a list which is open for writing is refused, by whatever name it's reached, and that one which
  isn't is packed.
- That a list or a table that shrinks, grows or is rewritten while it's read is refused, except that
  a table of up to 1 MiB is read again. That's checked at run time, by the file's size and
  modification time, so `unpack` can miss a write that had begun before it opened the file. So can
  `pack`, where it can't tell that the list is open for writing.
- That abandoned drafts are removed, and that running packs' drafts and other files aren't.
- Runs that use the same files at the same time.
- That with no delay, or a delay of 0, tables have the bytes that they had before there was one.
- Which rates each style of timecode suits.
- That the built program's bytes and listing match a separate model of the format, on a million cues.
- That ordinary lines take the fast reader's path, and the bench's tables and the form of its rows.
  Nothing checks that each of its columns times the encoder that it's named for.
