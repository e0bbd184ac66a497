#!/bin/sh
# Runs the built program on the widest grids, each of which has to finish within ten seconds.
# src/expected_output.tests works out the expected tables again, without the program's code.
set -eu

for width in 6 7 8 9; do
  timeout 10 "$PROGRAM" "$width" > printed
  diff "$(dirname "$0")/tables/$width.txt" printed
done

# The whole list for width 9 has as many patterns of each word count as its table.
timeout 10 "$PROGRAM" 9 --list > listed
grep ' words, ' listed | cut -d ' ' -f 1 | sort -n | uniq -c | awk '{ print $2, $1 }' > tallied
awk '$1 ~ /^[0-9]+$/ { print $1, $2 }' "$(dirname "$0")/tables/9.txt" | diff - tallied
test "$(tail -n 1 listed)" = "Shown 17880 of 17880"

# With a black square off the middle lines, every pattern is drawn with it, and the table agrees.
timeout 10 "$PROGRAM" 9 --black-at 1,1 > printed
timeout 10 "$PROGRAM" 9 --black-at 1,1 --list > listed
total=$(awk '$1 == "Total" { print $2 }' printed)
test "$total" -gt 0
test "$(tail -n 1 listed)" = "Shown $total of $total"
test "$(grep -A 1 ' words, ' listed | grep -c '^#')" = "$total"
