#!/bin/sh
# Runs the built program on the widest grids, each of which has to finish within ten seconds.
# src/stacking.tests works out the expected tables again, without the program's code.
set -eu

for width in 6 7 8 9; do
  timeout 10 "$PROGRAM" "$width" > printed
  diff "$(dirname "$0")/tables/$width.txt" printed
done
