#!/bin/sh
# Runs the built program on the widths that are too large for the model in src/model.tests.
# The expected counts came from a separate program, which stacked whole rows of text.
set -eu

# Takes a width, and then its table's rows as WORDS:PATTERNS.
expect_table() {
  width=$1
  shift
  timeout 10 "$PROGRAM" "$width" > printed
  for row in Words:Patterns "$@"; do
    printf '%5s  %8s\n' "${row%:*}" "${row#*:}"
  done > expected
  diff expected printed
}

expect_table 6 8:2 10:8 12:25 Total:35
expect_table 7 6:1 8:2 10:9 12:36 14:102 16:60 18:3 20:2 22:1 Total:216
expect_table 8 8:2 10:8 12:35 14:152 16:422 18:68 20:483 22:64 24:55 26:38 28:9 Total:1336
expect_table 9 6:1 8:2 10:9 12:38 14:168 16:750 18:2227 20:1965 22:3346 24:5247 26:1851 \
  28:1477 30:706 32:93 Total:17880
