#!/bin/sh
# Checks that an identity grid leaves the widest and the tallest frames unchanged, or else frames of
# the sizes that are given, such as 640x480. It does so without a pace, and at the longest delay.
# Then it has --pad make a frame from a row and a bit.
set -eu

frame() { yes 0123456789abcdefghijklmnopqrstuvwxyz | head -c $((width * height * 3)); }

two_frames() { frame; frame | tr a-z A-Z; }

short_frame() { yes ab | head -c $((width * 3)); printf Z; }

padded_frame() { yes ab | head -c $((width * height * 3)); }

# Warps what the first argument prints, and expects what the second does. The others are options.
expect_warp() {
  input=$1
  expected=$($2 | cksum)
  shift 2
  got=$($input | { "$PROGRAM" warp identity.grid "$@" || echo failed; } | cksum)
  [ "$got" = "$expected" ] || { echo "$size $*: expected sum $expected, but got $got"; exit 1; }
}

[ $# -gt 0 ] || set -- 32768x1 1x32768 32768x256 256x32768
for size in "$@"; do
  width=${size%x*}
  height=${size#*x}
  printf 'frame %s %s\ncell 32768 32768\n' "$width" "$height" > identity.grid
  for point in '0 0' '32768 0' '0 32768' '32768 32768'; do
    echo "$point  $point  $point" >> identity.grid
  done

  expect_warp frame frame --max-rows 1
  expect_warp two_frames two_frames --delay "$height" --max-rows $((height + 1))
  [ "$height" = 1 ] || expect_warp short_frame padded_frame --pad --max-rows 1
done
