# Notes

## Rules that must always hold
1. **Only patterns that qualify and meet every option are counted or listed,** and a listed one does
   so as it's drawn. It looks the same after a half turn, and each of its white squares is in a word
   of at least three letters, both across and down. A pattern with a sealed-off pocket of white
   squares never qualifies, and nor does the all-black grid.
2. **None is missed, and mirror images count once.** A qualifying pattern and its mirror image are
   counted and listed exactly once together if either meets the options, and so is a pattern that is
   its own reflection. Only `--limit` may cut one from the list. If both meet the options, the
   whiter is drawn. If only one does, which takes `--black-at`, that one is drawn, and takes its
   place in the list as drawn.
3. **The numbers are true.** Each pattern is counted under its true number of words, and listed
   under a true heading. With the same narrowing options and no limit, the list has exactly as many
   patterns of each word count as the table says.
4. **Width 9 finishes while the user waits,** for the table and for the whole list, with or without
   `--black-at`.
5. **A refusal names something that's really wrong with what was typed,** in the order that
   README.md gives. It has exit code 2, one line of message, and nothing on standard output.

## Other rules
- A number in an option's value is written in digits alone, with no sign, and may have leading zeros.
- No number is too large for `--words`, `--max-black` or `--limit`.
- Everything after `--` is a loose argument, even if it's spelled like an option.
