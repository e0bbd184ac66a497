# Notes

## Open questions
- Does the all-black grid qualify? It breaks none of SPEC.md's three conditions, but only because it
  has no white squares. It isn't counted, since it's no crossword. Counting it would add one pattern
  of 0 words at every width.

## Rules that must always hold
1. No qualifying pattern is missed.
2. A pattern with a sealed-off pocket of white squares is never counted.
3. Every counted pattern looks the same after a half turn, and each of its white squares is in a
   word of at least three letters, both across and down.
4. A pattern and its mirror image count once together, and so does one that is its own reflection.
5. Each pattern is counted under its true number of words.
6. The table for width 9 comes while I wait.
