#!/bin/sh
# Checks that an identity grid leaves the widest and the tallest frames unchanged, or else frames of
# the sizes that are given, such as 640x480.
set -eu

frame() { yes 0123456789abcdefghijklmnopqrstuvwxyz | head -c $((width * height * 3)); }

[ $# -gt 0 ] || set -- 32768x1 1x32768 32768x256 256x32768
for size in "$@"; do
  width=${size%x*}
  height=${size#*x}
  printf 'frame %s %s\ncell 32768 32768\n' "$width" "$height" > identity.grid
  for point in '0 0' '32768 0' '0 32768' '32768 32768'; do
    echo "$point  $point  $point" >> identity.grid
  done

  expected=$(frame | cksum)
  got=$(frame | { "$PROGRAM" warp identity.grid --max-rows 1 || echo failed; } | cksum)
  [ "$got" = "$expected" ] || { echo "$size: expected checksum $expected, but got $got"; exit 1; }
done
