# Reviews

## 2027-01-07, at d3b1f6b

Three bugs, all at the edges of file handling. No wrong tick, byte or timecode turned up for a file
that stays as it is.

### Bugs

**1. A list that's being overwritten by one long write packs as a mix of two shows, with exit code 0.**

    seq 1000000000000 100000 1999999900000 > show.txt    # 10 million cues
    seq 1000000020000 100000 2000000000000 > new.txt     # each of them 20 ms later
    touch -d yesterday show.txt; touch -d '1 hour ago' mark
    dd if=new.txt of=show.txt bs=1G conv=notrunc status=none &
    until [ show.txt -nt mark ]; do :; done              # wait until the write has begun
    tmp/main pack show.txt --rate 1000 --out show.cue

- Right: exit code 2 and the old table kept, as NOTES.md says of a list that's rewritten while it's
  read, or else the table of one whole list. The owner has accepted that a write which keeps a file's
  size and time may be missed, but README.md says that takes a writer that maps the file or puts its
  time back, or a disk such as FAT. This is a plain write on ext4, and it does change the time.
- Seen: exit code 0, no message and a mix, in 12 of 12 runs. One had 7,510,326 cues from the old list
  and 2,489,674 from the new. With a million cues, 1 run in 10 gave a mix. With new times far earlier
  than the old, it often exited with 1 instead, for a cue out of order that neither list has.

**2. With standard input closed, `pack` replaces the table with an empty show.**

    tmp/main pack /dev/stdin --rate 100 --out show.cue <&-

- Right: exit code 2 and the old table kept, since README.md gives 2 for a file that can't be read.
  `cat /dev/stdin <&-` fails, and so does `unpack` when its standard output is closed.
- Seen: exit code 0 and no message, and show.cue became `43 55 45 02 64 00 18 4b 22 66`, which has no
  cues. It takes a caller that closes standard input, so it should be rare.

**3. After two overlapping packs are interrupted, later ones leave a draft behind.** Start
`tmp/main pack big.txt --rate 1000 --out show.cue` twice at once, on 50 million cues, and send both
SIGINT after 0.1 s. Then run it again, to its end.

- Right: no draft is left. NOTES.md says of an interrupted pack's draft, "The next one removes it."
- Seen: a hidden draft of 10 to 21 MB was still there after three more packs, in 3 of
  3 tries. Five killed runs left four. The table was right, so this costs only disk space.

### For the owner to decide

- **Should README.md's warning about a dying pipe cover files too?** A list needn't mark its end, as
  you've settled. So a file that's cut short, or whose writer has only paused, also packs as a
  shorter show with exit code 0. The bold warning names only pipes.
- **Should a list with no cues replace a table without a word?** It does, and that's how bug 2 loses
  a show. So does a list that opens with a comment and ends its lines with U+2028, since all of it is
  then one comment. A warning, or a printed count of cues, would show both.
- **Should `--out` replace a file that isn't a table?** `cat show.txt | cuepack pack /dev/stdin -r 100
  -o show.txt` replaces the list with its table, and exits with 0. The list is protected only when
  `pack` opens it itself.

The gap that you've accepted, of a write that puts the file's time back, is still there: `unpack`
listed wrong ticks with exit code 0, despite the checksum. NOTES.md's question on delays is still open.

### What was tried

- About 16,000 short random lists, and 130 of up to 2 million cues, against a separate model in exact
  arithmetic. They had every kind of rate, delays and times up to 2^63 - 1, both timecodes, odd spaces
  and comments, 9 MB lines, and mistakes where two sections meet. They went by files, pipes and links,
  and each table was then cut or had a byte changed.
- Odd spellings of rates, delays and paths, and an `--out` that leads to the list. UTF-16, the same
  list twice, and each command's output as its own input.
- Lists and tables that were cut, added to, rewritten or replaced while in use. Signals, six packs at
  once, a full device, a limit on file size, a terminal, and slow or non-blocking pipes.
- 50 million cues, 2^28 cues, a 1 GB line and the bench. Time and memory were about as README.md says.
