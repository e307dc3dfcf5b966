#!/bin/sh
# Checks that an identity grid leaves the widest and the tallest frames unchanged, or else frames of
# the sizes that are given, such as 640x480. It does so without a pace, and at the longest delay.
set -eu

frame() { yes 0123456789abcdefghijklmnopqrstuvwxyz | head -c $((width * height * 3)); }

two_frames() { frame; frame | tr a-z A-Z; }

# Warps what the first argument prints. The others are options.
expect_unchanged() {
  input=$1
  shift
  expected=$($input | cksum)
  got=$($input | { "$PROGRAM" warp identity.grid "$@" || echo failed; } | cksum)
  [ "$got" = "$expected" ] || { echo "$size $*: expected sum $expected, but got $got"; exit 1; }
}

[ $# -gt 0 ] || set -- 32768x1 1x32768 32768x256 256x32768
for size in "$@"; do
  width=${size%x*}
  height=${size#*x}
  printf 'frame %s %s\ncell 32768 32768\n' "$width" "$height" > identity.grid
  for point in '0 0' '32768 0' '0 32768' '32768 32768'; do
    echo "$point  $point  $point" >> identity.grid
  done

  expect_unchanged frame --max-rows 1
  expect_unchanged two_frames --delay "$height" --max-rows $((height + 1))
done
