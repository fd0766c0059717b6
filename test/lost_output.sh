#!/bin/sh
# Whatever is being printed, output that's lost gives exit code 2 and a reason.
set -eu

[ -c /dev/full ] || { echo "there's no /dev/full" > "$SKIP_FILE"; exit 0; }

echo 0 > show.txt
"$PROGRAM" pack show.txt -r 100 -o show.cue
echo 'cuepack: "standard output": the disk is full' > expected.txt
for command in 'unpack show.cue' 'pack show.txt -r 100 -o /dev/stdout' bench --help; do
  code=0
  "$PROGRAM" $command > /dev/full 2> error.txt || code=$?
  [ "$code" = 2 ] || { echo "$command exited with $code"; exit 1; }
  cmp expected.txt error.txt
done

# A warning that's lost changes neither a version 1 table's listing nor the exit code.
"$PROGRAM" unpack show.cue > expected.txt
printf 'CUE\001\144\001\000' > old.cue
"$PROGRAM" unpack old.cue > listing.txt 2> /dev/full
cmp expected.txt listing.txt
"$PROGRAM" unpack old.cue > listing.txt 2>&-
cmp expected.txt listing.txt
