#!/bin/sh
# The other tests run vector code a lane at a time, on one core. This compares optimized builds with
# the plain version at full size, on the widest vectors that there are, and again without AVX-512.
# It also checks their refusals, and times their fits to a budget and their step limits.
set -e

built=$(mktemp -d)
trap 'rm -rf "$built"' EXIT

for program in thousand_walks hard_trails same_as_plain refusals fits limits; do
  for flag in "" --no-avx512; do
    stet build "bench/$program.stet" $flag --quiet -o "$built/$program"
    echo "$program $flag"
    "$built/$program"
  done
done
