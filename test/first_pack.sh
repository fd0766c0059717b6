#!/bin/sh
# Packs README.md's first example with the built program, on real files.
set -eu

printf '0\n1504000  # house to half\n9000000\n' > show.txt
"$PROGRAM" pack show.txt --rate 100 --out show.cue
printf 'CUE\002\144\003\000\226\377\356\005\033\170\171\302' | cmp - show.cue
