# Reviews

## 2027-01-07, at d3b1f6b

Three bugs, all at the edges of file handling. No wrong tick, byte or timecode turned up for a file
that stays as it is.

### Bugs

**1. A list that's being overwritten by one long write packs as a mix of two shows, with exit code 0.**

    seq 1000000000000 100000 1999999900000 > show.txt    # 10 million cues
    seq 1000000020000 100000 2000000000000 > new.txt     # each of them 20 ms later
    touch -d yesterday show.txt; touch -d '1 hour ago' mark
    dd if=new.txt of=show.txt bs=1G conv=notrunc status=none &
    until [ show.txt -nt mark ]; do :; done              # wait until the write has begun
    tmp/main pack show.txt --rate 1000 --out show.cue

- Right: exit code 2 and the old table kept, as NOTES.md says of a list that's rewritten while it's
  read, or else the table of one whole list. The owner has accepted that a write which keeps a file's
  size and time may be missed, but README.md says that takes a writer that maps the file or puts its
  time back, or a disk such as FAT. This is a plain write on ext4, and it does change the time.
- Seen: exit code 0, no message and a mix, in 12 of 12 runs. One had 7,510,326 cues from the old list
  and 2,489,674 from the new. With a million cues, 1 run in 10 gave a mix. With new times far earlier
  than the old, it often exited with 1 instead, for a cue out of order that neither list has.

**2. With standard input closed, `pack` replaces the table with an empty show.**

    tmp/main pack /dev/stdin --rate 100 --out show.cue <&-

- Right: exit code 2 and the old table kept, since README.md gives 2 for a file that can't be read.
  `cat /dev/stdin <&-` fails, and so does `unpack` when its standard output is closed.
- Seen: exit code 0 and no message, and show.cue became `43 55 45 02 64 00 18 4b 22 66`, which has no
  cues. It takes a caller that closes standard input, so it should be rare.

**3. After two overlapping packs are interrupted, later ones leave a draft behind.** Start
`tmp/main pack big.txt --rate 1000 --out show.cue` twice at once, on 50 million cues, and send both
SIGINT after 0.1 s. Then run it again, to its end.

- Right: no draft is left. NOTES.md says of an interrupted pack's draft, "The next one removes it."
- Seen: a hidden draft of 10 to 21 MB was still there after three more packs, in 3 of
  3 tries. Five killed runs left four. The table was right, so this costs only disk space.

### For the owner to decide

- **Should README.md's warning about a dying pipe cover files too?** A list needn't mark its end, as
  you've settled. So a file that's cut short, or whose writer has only paused, also packs as a
  shorter show with exit code 0. The bold warning names only pipes.
- **Should a list with no cues replace a table without a word?** It does, and that's how bug 2 loses
  a show. So does a list that opens with a comment and ends its lines with U+2028, since all of it is
  then one comment. A warning, or a printed count of cues, would show both.
- **Should `--out` replace a file that isn't a table?** `cat show.txt | cuepack pack /dev/stdin -r 100
  -o show.txt` replaces the list with its table, and exits with 0. The list is protected only when
  `pack` opens it itself.

The gap that you've accepted, of a write that puts the file's time back, is still there: `unpack`
listed wrong ticks with exit code 0, despite the checksum. NOTES.md's question on delays is still open.

### What was tried

- About 16,000 short random lists, and 130 of up to 2 million cues, against a separate model in exact
  arithmetic. They had every kind of rate, delays and times up to 2^63 - 1, both timecodes, odd spaces
  and comments, 9 MB lines, and mistakes where two sections meet. They went by files, pipes and links,
  and each table was then cut or had a byte changed.
- Odd spellings of rates, delays and paths, and an `--out` that leads to the list. UTF-16, the same
  list twice, and each command's output as its own input.
- Lists and tables that were cut, added to, rewritten or replaced while in use. Signals, six packs at
  once, a full device, a limit on file size, a terminal, and slow or non-blocking pipes.
- 50 million cues, 2^28 cues, a 1 GB line and the bench. Time and memory were about as README.md says.

## 2027-01-07, again, at 9eb8b43

No new bug. The code hasn't changed since the review above, so its three bugs and its questions stand.

### For the owner to decide

- **Should a NUL byte in a comment be refused, as a lone CR is?** A crash or a broken copy can leave a
  block of zeros in a file. If that starts in a comment, the comment swallows the cues that were there.

      seq -f '%.0f000000  # house lights to half' 1 1000 > show.txt
      dd if=/dev/zero of=show.txt bs=4096 seek=1 count=1 conv=notrunc
      tmp/main pack show.txt --rate 100 --out show.cue

  That exits with 0 and no message, and the table has 879 of the 1,000 cues. Four of the list's eight
  whole blocks do the same, and the others give exit code 1. It's within the rules, since a comment may
  hold anything but a CR. A form feed, a vertical tab or U+0085 that ends a comment hides cues too.
- **Should `pack` refuse a terminal or a serial port that would change the table's bytes?** In its
  default mode, a terminal turns each `0a` into `0d 0a`. With `--out` naming one, README.md's first list
  at 10 Hz arrived as `43 55 45 02 0d 0a 03 …`, and `pack` exited with 0. `unpack` refuses those bytes for
  their checksum, and in raw mode a 2 MB table arrived whole. This was a pseudo-terminal, and not a port.
- **Should a socket on standard input be read?** Both commands refuse it as `/dev/stdin` with exit code
  2, as `cat /dev/stdin` does, and the old table is kept. But NOTES.md speaks of the "socket that the list
  comes from", as if one could.
- **Should README.md give exit code 102?** It's what you get when memory runs out or a thread can't be
  started, and from `unpack` on a long table with a limit of 12 open files. Where a thread was refused, the
  message blamed memory, the old table was kept and a draft was left.

### What was tried

- 12,000 hand-made tables of all three versions, with right checksums, against a model of README.md's
  format. They had over-wide and overflowing numbers, wrong counts, and damage where two pieces meet.
- Over 2^32 cues, in an 8.6 GB list and a 4.3 GB table, by file, pipe and link. The bytes agreed, and
  the checksum, the count of listed lines and a late mistake's line number were right.
- About 1,200 runs in which system calls were made to fail, by strace. None gave a wrong table or
  listing, or exit code 0 without the right one.
- 6,000 runs, eight at a time, told to use 1 to 32 cores, and paused or killed at random. A quarter of
  them had mistakes in the list. None hung, named the wrong line or left a broken table.
- Builds of 3e594e3 and 3ad5686. The first's version 1 tables list the same today. With no delay, `pack`
  gives the second's bytes, in the same time on 50 million cues.
- Sixteen lists of up to 200 MB that were shaped to slow the reader. No run took over 2.3 s.
- Named pipes, inherited descriptors, deleted files, a terminal that hangs up, dangling and looping links,
  odd names, file times from 1901 to 2446, and a processor without AVX-512, as valgrind presents it.
- Not tried: another user's files, and a real FAT or network disk.
