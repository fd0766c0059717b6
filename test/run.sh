#!/bin/sh
# Runs the built program, $PROGRAM, on real files in an empty folder.
set -eu

printf '0\n1504000  # house to half\n9000000\n' > show.txt
"$PROGRAM" pack show.txt --rate 100 --out show.cue
printf 'CUE\002\144\003\000\226\377\356\005\033\170\171\302' | cmp - show.cue

# Neither a pipe from an export that failed nor closed standard input replaces that table.
cp show.cue kept.cue
expect_no_cues() {
  code=0
  "$PROGRAM" pack /dev/stdin --rate 100 --out show.cue 2> error.txt || code=$?
  [ "$code" = 1 ] || { echo "no input exited with $code"; exit 1; }
  grep -q 'no cues' error.txt
  cmp kept.cue show.cue
}

false | expect_no_cues
expect_no_cues <&-

# The times depend on the machine, so this only checks that each size gets a row of figures.
check_bench() {
  "$PROGRAM" bench --long-gaps "$1" > bench.txt
  for size in 8 100 1,000 10,000 100,000 1,000,000; do
    grep -Eq "^ +$size +$2\.00( +[0-9]+\.[0-9]{2}){2}  " bench.txt || { cat bench.txt; exit 1; }
  done
}

# A short gap takes one byte, and each of the bench's long ones takes three.
check_bench 0 1
check_bench 100 3
