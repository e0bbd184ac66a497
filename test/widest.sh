#!/bin/sh
# Runs the built program on the widest grids, each of which has to finish within ten seconds.
# src/stacking.tests works out the expected tables again, without the program's code.
set -eu

for width in 6 7 8 9; do
  timeout 10 "$PROGRAM" "$width" > printed
  diff "$(dirname "$0")/tables/$width.txt" printed
done

# The whole list for width 9 has as many patterns of each word count as its table.
timeout 10 "$PROGRAM" 9 --list > listed
grep ' words, ' listed | cut -d ' ' -f 1 | sort -n | uniq -c | awk '{ print $2, $1 }' > tallied
awk '$1 ~ /^[0-9]+$/ { print $1, $2 }' "$(dirname "$0")/tables/9.txt" | diff - tallied
test "$(tail -n 1 listed)" = "Shown 17880 of 17880"
