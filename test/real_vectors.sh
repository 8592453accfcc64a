#!/bin/sh
# The other tests run vector code a lane at a time, on one core. This judges the answers of optimized
# builds at full size, on the widest vectors that there are, and again without AVX-512.
set -e

built=$(mktemp -d)
trap 'rm -rf "$built"' EXIT

for program in same_as_plain refusals fits limits; do
  for flag in "" --no-avx512; do
    stet build "tests/full_size/$program.stet" $flag --quiet -o "$built/$program"
    echo "$program $flag"
    "$built/$program"
  done
done
