#!/bin/sh
# Runs the benchmarks that can fail, on the widest vectors that there are, and again without AVX-512.
set -e

built=$(mktemp -d)
trap 'rm -rf "$built"' EXIT

for program in thousand_walks hard_trails fits limits; do
  for flag in "" --no-avx512; do
    stet build "bench/$program.stet" $flag --quiet -o "$built/$program"
    echo "$program $flag"
    "$built/$program"
  done
done
