#!/bin/sh
# Neither a pipe from an export that failed nor closed standard input replaces a table.
set -eu

echo 0 > show.txt
"$PROGRAM" pack show.txt --rate 100 --out show.cue
cp show.cue kept.cue

expect_no_cues() {
  code=0
  "$PROGRAM" pack /dev/stdin --rate 100 --out show.cue 2> error.txt || code=$?
  [ "$code" = 1 ] || { echo "no input exited with $code"; exit 1; }
  grep -q 'no cues' error.txt
  cmp kept.cue show.cue
}

false | expect_no_cues
expect_no_cues <&-
