#!/bin/sh
# Tests the output and exit codes of the built program, $PROGRAM. It runs in an empty folder.
set -eu

# Runs a command, saves what it prints in the files out and err, and checks its exit code.
expect_exit() {
  expected_code=$1
  shift
  code=0
  "$@" > out 2> err || code=$?
  if [ "$code" != "$expected_code" ]; then
    echo "$*: expected exit code $expected_code, but got $code: $(cat err)"
    exit 1
  fi
}

expect_text() {
  grep -qF -- "$2" "$1" || { echo "expected '$2' in $1, but got: $(cat "$1")"; exit 1; }
}

# Prints a grid of one 2160x2160 cell. Each argument is a corner's point, for all three colors.
one_cell() {
  printf 'frame 2160 2160\ncell 2160 2160\n'
  for point in "$@"; do echo "$point  $point  $point"; done
}

one_cell '0 2159' '2160 2159' '0 -1' '2160 -1' > flip.grid
one_cell '0 0' '2160 0' '0 2160' '2160 2160' > identity.grid
seq 9999999 | head -c $((2 * 2160 * 2160 * 3)) > two.rgb

expect_exit 0 "$PROGRAM" warp identity.grid < two.rgb
cmp two.rgb out
expect_text err 'warped 2 frames'

# Turning the frames over changes them, and turning them again brings them back.
expect_exit 0 "$PROGRAM" warp flip.grid two.rgb
mv out flipped.rgb
expect_exit 1 cmp two.rgb flipped.rgb
expect_exit 0 "$PROGRAM" warp flip.grid flipped.rgb
cmp two.rgb out

# This checksum was confirmed by a separate whole-frame implementation.
lens=$(dirname "$0")/../examples/lens.grid
head -c $((640 * 480 * 3)) two.rgb > small.rgb
expect_exit 0 "$PROGRAM" warp "$lens" small.rgb --max-rows 29,27,29
cksum < out > sum
expect_text sum '3211450306 921600'

expect_exit 1 "$PROGRAM" warp "$lens" small.rgb --max-rows 28
test ! -s out

# At a steady pace, the lens needs more rows and starts 38 late, but gives the same picture.
expect_exit 0 "$PROGRAM" warp "$lens" small.rgb --delay least --max-rows 73,75,77
expect_text err 'delay 38 (least 38), blanking 0'
cksum < out > sum
expect_text sum '3211450306 921600'

expect_exit 1 "$PROGRAM" plan "$lens" --delay 38 --max-rows 72
expect_text err '73 of red (limit 72), 75 of green (limit 72), 77 of blue (limit 72)'

# Warps a copy of two.rgb, and runs a command once the output has begun. The frames are far larger
# than a pipe, so most of them are still to be read. A second argument is an option for warp.
warp_during() {
  cp two.rgb changing.rgb
  { "$PROGRAM" warp identity.grid changing.rgb ${2-} && echo 0 > code || echo $? > code; } \
    | { dd bs=1 count=1 2> /dev/null; sh -c "$1"; cat; }
  return "$(cat code)"
}

# A file is read as far as it went when it was opened, and it's an error if that much isn't there.
expect_exit 0 warp_during 'cat two.rgb >> changing.rgb'
cmp two.rgb out
expect_exit 2 warp_during "truncate -s $((2160 * 2160 * 3)) changing.rgb"
cmp changing.rgb out

# That's a read that fails, and not the end of the input, so nothing is padded.
expect_exit 2 warp_during "truncate -s $((2160 * 3000 * 3)) changing.rgb" --pad
cmp changing.rgb out

if [ -w /dev/full ]; then
  expect_exit 101 sh -c '"$PROGRAM" warp identity.grid two.rgb > /dev/full'
  expect_text err 'the output is incomplete'

  # Lost output is noticed even if there's very little of it, or if the input never ends.
  { printf 'frame 1 1\ncell 1 1\n'; yes '0 0  0 0  0 0' | head -n 4; } > pixel.grid
  for source in 'printf rgb' 'cat /dev/zero'; do
    expect_exit 101 sh -c "$source"' | "$PROGRAM" warp pixel.grid > /dev/full'
    expect_text err 'the output is incomplete: standard output: the disk is full'
  done

  expect_exit 101 sh -c '"$PROGRAM" plan pixel.grid > /dev/full'

  # The report is output too. If it's lost, the frames are still whole.
  expect_exit 101 sh -c '"$PROGRAM" warp identity.grid two.rgb 2> /dev/full'
  cmp two.rgb out
fi

expect_exit 0 "$PROGRAM" plan flip.grid
expect_text out '100.00% of a 2160x2160 frame'

expect_exit 2 "$PROGRAM" plan missing
expect_text err 'no such file or folder'

expect_exit 0 "$PROGRAM" --help
expect_text out usage
