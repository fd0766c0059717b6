# Cue Table Packer

Theatre and show-control crews keep cue lists with start times in microseconds, but a playback
controller has little memory, and counts time in ticks at a fixed rate. `cuepack` packs such a list
into a compact table of ticks for the controller, and unpacks a table so that you can check it. Most
cues take one byte. Every cue plays within half a tick of its time, however long the show, because
each tick is rounded from the running time and not from the gap before it.

## Pack a show and check it

Run these commands in the project's folder. They build the program, write a list of three cues, and
pack it for a controller that counts 100 ticks a second.

    stet build -o tmp/cuepack
    printf '0\n1504000  # house to half\n9000000\n' > tmp/show.txt
    tmp/cuepack pack tmp/show.txt --rate 100 --out tmp/show.cue

`pack` prints nothing when it succeeds, and tmp/show.cue then holds a table of 15 bytes. If the list
has a mistake, `pack` names the line and leaves any old table as it was. To check a table, unpack it:

    tmp/cuepack unpack tmp/show.cue

That tests the table for damage, and then lists each cue's tick and when that tick plays:

    # 3 cues at 100 Hz
    # tick	microseconds
    0	0
    150	1500000
    900	9000000

The second cue was listed at 1.504 seconds, and plays at the nearest tick, which is at 1.5 seconds.
Check that the heading has as many cues as your show, because a list that was cut short packs as a
shorter show.

## What's proved

Stet's prover has checked these rules of the code that the commands run, for every rate, every delay
and every file of up to 2^48 bytes. The next section says where the proofs stop.

- **Reading a list.** A time is read as it's written, whatever spaces are around it, and whatever
  comment follows it that has no NUL or CR. No digit before a `#` is ignored. A long list is read in
  pieces, and no line is lost or read twice where two meet.
- **Packing.** `pack` saves a table only if the list has at least one cue, no NUL byte or other
  mistake, and no cue that's due after 2^63 - 1 microseconds. The table has the rate and every cue,
  in order, each within half a tick of its listed time plus the delay. A delta, which is the gap
  between two cues in ticks, takes one byte up to 254, and every larger one is written with the
  escape. The table ends with the CRC-32 of all before it.
- **Refusing a list.** A list from a pipe, or in a file of up to 4 MiB, is refused for a mistake, for
  its delay or for having no cues only if it really has that fault.
- **Delay.** A delay that's a whole number of ticks changes no gap between cues, and any other
  changes none by more than one tick.
- **Unpacking.** A table that `pack` saved gives back its exact rate and the same ticks in the same
  order, and so does an undamaged version 1 table. A finished listing has the heading and then one
  line for each cue, with the tick, its time to the nearest microsecond and any timecode. The warning
  that there's no checksum comes before every version 1 listing, and no other.
- **Timecode.** A cue's timecode is never a skipped label, and counting the labels before it,
  without the skipped ones, gives its tick. So no two ticks share a timecode.
- **Damage.** A table that's cut short anywhere, or has anything added to its end, is refused. So is
  a version 2 or 3 table with a wrong checksum, or with any one byte changed to any other value, and
  a version 3 table whose fraction `pack` wouldn't write. `unpack` prints nothing from a damaged
  table, and never calls a sound one damaged.
- **Fast code.** The fast code gives just what the plain code does, for reading lines, rounding,
  encoding, checking a table's deltas and writing a listing's lines.
- **Crashes.** No input can crash the code that packs or unpacks.
- **Hangs.** No input can hang the work on a piece of a file once it's been read: packing its lines,
  checking or decoding its deltas, and writing a listing's lines.

## What's only tested

The proofs suppose that memory doesn't run out. All but those on crashes and hangs also suppose that
no other program writes into a file while it's read, and such a write isn't always noticed (see
[Limits](#limits)). They trust Stet's library to read files, to work out a CRC-32 and to join the
cores' work in order. Everything below is tested, and not proved.

- **The command line.** Tests check that the files, rate, delay and style that you give are the ones
  that are used, and that leaving out the delay is the same as giving 0. The proof on crashes leaves
  out the lines that read the command line and report a file's error.
- **Exit codes and messages.** Tests check that a file which can't be read or written gives exit code
  2, and never 0, and that nothing gives 2 without a real reason. They check the wording of errors,
  which mistake or damage is named, and the number of its line or cue. They also check that the
  warning for version 1 reaches standard error, and that a whole version 2 or 3 table puts nothing
  there.
- **The last step of writing.** The proofs follow the bytes to the few lines that hand them to the
  system: `write_table` in after_packing.stet, `write_draft` in while_packing.stet, `Draft` in
  output.stet, and `Printer` in listing.stet. Tests check that the file or standard output then has
  those bytes and no others.
- **Keeping the old table.** Tests check that a refused list keeps the old output file, and that a
  kill, a power cut or a failing disk leaves either the old file or the whole new one.
- **Long files.** Tests check that a good list in a file of over 4 MiB is accepted, and that both
  commands get through all of a file's pieces and finish.
- **Timecode.** Tests check which rates each style suits, and that each has the right number of
  frames and of skipped labels.
- **Lists that are open for writing.** Tests check that such a list is refused, by whatever name it's
  reached, and that any other is packed.
- **Files that change.** Tests check that a list or a table that shrinks, grows or is rewritten while
  it's read is refused, except that a table of up to 1 MiB is read again. They also try runs that use
  the same files at the same time.
- **Drafts.** Tests check that abandoned drafts are removed, and that running packs' drafts and other
  files aren't.
- **The built program.** Tests compare its bytes and listing with a separate model of the format, on
  a million cues, which also shows that its CRC-32 is the same as zlib's.
- **Speed and the bench.** Tests check that ordinary lines take the fast reader's path, and they
  check the bench's tables and the form of its rows. The proof on crashes leaves out the bench, and
  nothing checks that each of its columns times the encoder that it's named for.

## Cue lists

A cue list has one start time on each line, in microseconds from 0 to 2^63 - 1. The times have to be
in order, and there has to be at least one. Blank lines are skipped, and `#` starts a comment, which
isn't packed.

Only LF ends a line, with or without a CR before it, so a form feed or U+2028 doesn't end a comment.
A NUL byte or any other CR is a mistake, even in a comment. A UTF-8 byte order mark is skipped at the
very start of the list, and nowhere else.

## Files and exit codes

`--out` replaces a file even if it isn't a table, unless it's the list's own file. The program may
read any file, so that `pack` can look up the file behind `/dev/stdin` and list the folder of `--out`,
but it may change only `--out` and its drafts.

| Exit code | Meaning |
|-|-|
| 0 | The command succeeded. |
| 1 | A list has a mistake or no cues, a cue is delayed too far, or a table is damaged. |
| 2 | An argument is wrong, a file can't be read or written, a program still has the list open for writing, or a file was written into while it was being read. |
| 102 | Memory, threads or open files ran out. |

A list that's refused leaves the old table as it was. Standard output counts as a file, but if its
reader has gone, as after `| head`, the program ends quietly by SIGPIPE.

## Rates

`--rate` is in ticks a second, and takes one of these. Any other decimal is refused, so write 12.5 as
a fraction.

- A whole number from 1 to 1,000,000.
- A fraction of two such numbers, the first no smaller than the second, such as `25/2`. It's reduced
  to lowest terms, so `50/2` is just `25`.
- A video rate: `23.976`, `29.97` or `59.94`, spelled just so. They mean 24000/1001, 30000/1001 and
  60000/1001.

## Timecode

`unpack` can also give each cue's timecode:

    tmp/cuepack pack tmp/show.txt --rate 29.97 --out tmp/show.cue
    tmp/cuepack unpack tmp/show.cue --timecode drop

The option adds a third column to the listing, and works for a table of any version:

    # 3 cues at 30000/1001 Hz
    # tick	microseconds	timecode
    0	0	00:00:00;00
    45	1501500	00:00:01;15
    270	9009000	00:00:09;00

One tick is one frame, and tick 0 has the first label. Hours have at least two digits, and never wrap
around.

- `non-drop` gives `HH:MM:SS:FF`. It's for whole rates up to 100, which have that many frames to a
  second, and for the three video rates, which count 24, 30 and 60.
- `drop` gives `HH:MM:SS;FF`, and is only for 29.97 and 59.94. It skips frame labels 00 and 01 (00 to
  03 at 59.94) in the first second of every minute, except minutes 00, 10, 20, 30, 40 and 50. Only
  labels are skipped, never ticks.

A style that doesn't suit the table's rate gives exit code 2 and no listing, even if there are no
cues. A damaged table gives exit code 1 instead.

## Delaying a show

This packs the same list so that the whole show plays two seconds later:

    tmp/cuepack pack tmp/show.txt --rate 100 --out tmp/show.cue --delay 2000000

`--delay` is a whole number of microseconds from 0 to 2^63 - 1, and is 0 if it's left out. Each cue
is due that long after its listed time, so this example's ticks are 200, 350 and 1100. The table
doesn't record the delay, and `unpack` lists the delayed ticks, with their times and timecodes.

- The table is the one that you'd get by adding the delay to every line. A delay that's a whole
  number of ticks changes only the first cue's delta. Any other may also change a gap by one tick,
  and isn't refused, because each cue stays within half a tick of when it's due.
- If a cue would be due after 2^63 - 1 microseconds, `pack` exits with 1 and keeps the old table.
- To start at timecode 01:00:00:00, use 3600000000 at a whole rate, and 3603600000 at a video rate.
  For 01:00:00;00 in drop timecode, use 3599996400.

## Limits

- A cue that starts before the one above it is a mistake, and the list is refused. It isn't sorted.
- **A file that was cut short packs as a shorter show, and so does a pipe whose writer dies.** A cue
  list doesn't mark its end, so if a cue came, `pack` takes what came for the whole list, replaces
  the old table and exits with 0. To be safe, write the list to a file, and pack that once its writer
  has succeeded.
- **`pack` can't always tell that a list is still open for writing,** and then packs what's there.
  Only Linux can tell, and only of a file on a local disk that's your own, or anyone's if you're
  root. A link is followed, as is `/dev/stdin` after `< show.txt`, unless the file has been deleted
  or is in a folder that you can't enter. An export that closes the file between its writes isn't
  seen either. A pipe, or a file that's only open for reading, is never refused for this.
- A write into a file that's being read is noticed by the file's size and modification time. One
  that keeps both may be missed, and either command can then give a mix of old and new, and exit
  with 0. That takes a writer that maps the file or puts its time back, or a disk with a coarse
  clock, such as FAT. `unpack` can also miss a write that had begun before it opened the file, and so
  can `pack` where it can't tell that the list is open for writing. Replacing the file is always safe.
- A terminal or serial port has to be in raw mode to receive a table unchanged.
- A socket on standard input isn't read.

## Drafts

`pack` writes a hidden draft beside the table, and renames it once it's whole. For `show.cue`, that's
`.show.cue.HASH.saving~` or `.show.cue.HASH-N.saving~`, where HASH is 16 hex digits. An interrupted
`pack` can leave its draft. The next `pack` to the same file removes all such drafts, and leaves
those of packs that are still running.

A draft can stay if the next `pack` may not list the folder or remove the draft, or if the disk has
no locks. It's safe to delete one whenever no `pack` to that table is running.

## The format

A table has these parts, in this order. Bytes are given in hexadecimal.

| Bytes | Meaning |
|-|-|
| `43 55 45` | "CUE" |
| `02` or `03` | the version: 2 for a whole rate, and 3 for any other |
| a varint | the rate in ticks per second, or in version 3 its numerator, from 1 to 1,000,000 |
| a varint | the number of cues |
| in version 3 only, a varint | the rate's denominator |
| for each cue, `00` to `fe` | its delta in ticks from the cue before, or from 0 for the first |
| or `ff` and a varint | the escape, and a delta of 255 or more |
| the last 4 bytes | the checksum: the CRC-32 of every byte before them, from the `43` on, lowest byte first |

A varint is unsigned LEB128: seven bits to a byte, lowest first, with the top bit set if another
byte follows. It has at most 10 bytes, and fits in 64 bits. A cue's tick is the sum of the deltas up
to its own, which is at most 2^63 - 1. It plays at tick × denominator / numerator seconds, where the
denominator is 1 unless the table gives one. `unpack` accepts a number that's written wider than it
needs to be, such as an escaped delta below 255, though `pack` never writes one.

The CRC-32 is that of gzip and zip. Its polynomial is `04c11db7`, and it takes each byte's lowest bit
first, so the code uses that reversed. In unsigned 32-bit numbers:

    crc = 0xffffffff
    for each byte before the last four:
        crc = crc xor byte
        8 times: crc = (crc >> 1) xor (0xedb88320 if crc's lowest bit was set, else 0)
    crc = crc xor 0xffffffff

That gives `cbf43926` for the text `123456789`. It gives `c279781b` for the first example above, whose
table is `43 55 45 02 64 03 00 96 ff ee 05 1b 78 79 c2`. At 29.97, the same list packs to
`43 55 45 03 b0 ea 01 03 e9 07 00 2d e1 6d 0d 60 d2`. `pack` never writes a table with no cues, but
one is valid and `unpack` lists it, as it does `43 55 45 02 64 00 18 4b 22 66`.

A table is damaged if its checksum is wrong. A right one excuses nothing: the rate has to be in
range, and exactly the stated number of deltas has to fill the space up to the checksum. In version
3, the denominator has to be at least 2, be less than the numerator and have no factor in common
with it, so 25/1, 60/2 and 6/4 are damage. `unpack` prints no cues from a damaged table. The
checksum catches accidents, and not forgery.

Version 1 is like version 2, but has `01` for its fourth byte and ends after its last delta, so a
changed byte can shift later cues without being noticed. `pack` never writes it. `unpack` lists it,
with a warning on standard error that it has no checksum, and refuses any version but 1, 2 and 3. A
controller that reads version 1 too has to refuse bytes after such a table's last delta, or a `02`
or `03` that's damaged into `01` would turn its check off.

## The bench

    tmp/cuepack bench --long-gaps 5

This times the plain encoder against the bulk one that `pack` uses, on made-up tables of 8 to
1,000,000 cues, in which that percentage of gaps need the escape. Reading and rounding aren't timed.
On an AMD EPYC with AVX-512, at 5%, the bulk encoder took about 0.3 ns a cue from 1,000 cues up, which
was about 3 times as fast. It was slower on 8 cues, and 1.8 times slower on long tables in which every
gap is long.

## Speed and memory

Both commands work through a long file in pieces, on several cores. These figures are for a list of 50
million cues, which is 50 seasons, in which about 5% of the gaps are pauses. Each is the median of
several runs on four cores of an AMD EPYC with AVX-512, with the input cached, and includes the
checksum.

| Command | Rate | Reads | Writes | Time | Memory |
|-|-|-|-|-|-|
| `pack` | 1000 | 821 MB | 56 MB | 0.07 s | 14 MB |
| `pack` | 29.97 | 821 MB | 54 MB | 0.11 s | 12 MB |
| `unpack` to a new file | 1000 | 56 MB | 1,447 MB | 0.2 s | 18 MB |
| `unpack` | 1000 | 56 MB | to /dev/null | 0.08 s | 14 MB |
| `unpack` | 29.97 | 54 MB | to /dev/null | 0.5 s | 16 MB |
| `unpack --timecode drop` | 29.97 | 54 MB | to /dev/null | 1.1 s | 16 MB |

Just writing a file of that listing's size takes the system 0.14 s. Fractional rates and timecodes are
slower because they take plainer code. `pack` is fastest on lines that start with a time of up to 16
digits. It took 0.2 s when every line was indented, and 0.4 s with a blank line after each. A delay
takes no more time or memory. Looking for drafts takes about 0.013 s for each 100,000 files in the
table's folder.

The table is held in memory if either command reads from a pipe, or if `--out` is a pipe or a link.
Each line of a list is held whole, so a file with no line feeds takes its own size in memory.

## Working on the code

To check a change, run `stet prove --thorough` and then `stet test --thorough --scripts`. NOTES.md
has the rules that a change has to keep. The code is in src/, where main.stet is the command line.

| To find | Start with |
|-|-|
| What a list means, and why one is refused | list_format.stet and refusal.stet |
| How a list is read | list_file.stet, cue_list.stet and fast_list_reader.stet |
| How a list is packed | packing.stet, section.stet and long_list.stet |
| How a table is saved | after_packing.stet, while_packing.stet and drafts.stet |
| How other programs' writes are noticed | writers.stet and watched_file.stet |
| The format | packed.stet and deltas.stet |
| How a table is checked and listed | table_file.stet, listing.stet and listing_lines.stet |
| The proofs about a whole show | end_to_end.stet, with the modules' lemmas in proofs/ |
| The tests of whole commands | commands/, with main.tests and plain_table.stet for what they share |

The scripts in test/ try the built program on real files.
