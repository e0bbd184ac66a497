# Notes

## Rules that must always hold
1. No qualifying pattern that meets the options is missed, even if its mirror image doesn't meet
   them.
2. A pattern with a sealed-off pocket of white squares is never counted or listed, and nor is the
   all-black grid.
3. Every counted pattern looks the same after a half turn, and each of its white squares is in a
   word of at least three letters, both across and down.
4. A pattern and its mirror image count once together, and so does one that is its own reflection.
5. Each pattern is counted under its true number of words.
6. The list and the table agree. With the same narrowing options and no limit, the list has exactly
   as many patterns of each word count as the table says.
7. Every listed pattern, as drawn, qualifies, meets every option and has a true heading.
8. Every qualifying pattern that meets the options is listed exactly once, itself or as its mirror
   image, unless the limit cuts it off.
9. The table and the whole list for width 9 come while I wait, with or without `--black-at`.
10. Without `--black-at`, each pair of mirror images is drawn as the whiter of the two.
11. A refusal names something that's really wrong with what I typed, in the order that README.md
    gives.
12. Every refusal has exit code 2, one line of message, and nothing on standard output.
13. With `--black-at`, a pattern and its mirror image count once if either has that square black. If
    only one does, that one is drawn, and takes its place in the list as drawn.

## Other rules
- A number in an option's value is written in digits alone, with no sign, and may have leading zeros.
- No number is too large for `--words`, `--max-black` or `--limit`.
- A flag that's given twice is refused, just as an option with a value is.
- Everything after `--` is a loose argument, even if it's spelled like an option.
