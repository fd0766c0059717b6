#!/bin/sh
# The bench's times depend on the machine, so this only checks that each size gets a row of figures.
set -eu

check_bench() {
  "$PROGRAM" bench --long-gaps "$1" > bench.txt
  for size in 8 100 1,000 10,000 100,000 1,000,000; do
    grep -Eq "^ +$size +$2\.00( +[0-9]+\.[0-9]{2}){2}  " bench.txt || { cat bench.txt; exit 1; }
  done
}

# A short gap takes one byte, and each of the bench's long ones takes three.
check_bench 0 1
check_bench 100 3
