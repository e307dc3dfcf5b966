#!/bin/sh
# Runs the largest frames, of 3 GiB each, through the built program, whose full path is $PROGRAM.
set -eu

extremes=$(cd "$(dirname "$0")/../test" && pwd)/extremes.sh
folder=$(mktemp -d)
trap 'rm -r "$folder"' EXIT
cd "$folder"
sh "$extremes" 32768x32768 32767x32767
