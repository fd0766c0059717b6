#!/bin/sh
# Runs the built program, $PROGRAM, on real files in an empty folder.
set -eu

printf '0\n1504000  # house to half\n9000000\n' > show.txt
"$PROGRAM" pack show.txt --rate 100 --out show.cue
printf 'CUE\001\144\003\000\226\377\356\005' | cmp - show.cue
