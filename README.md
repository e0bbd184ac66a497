# gridcount

Counts the symmetric crossword patterns of a square grid, 1 to 9 squares wide, by word count.

    $ stet build -o tmp/gridcount
    $ tmp/gridcount 5
    Words  Patterns
        6         1
        8         2
       10         7
    Total        10

Width 9 has 17,880 patterns, and takes about a tenth of a second. A word count that no pattern has
gets no row, so widths 1 and 2 show only a total of 0. Anything but a width from 1 to 9 is refused.

## What counts
A pattern qualifies when it looks the same after a half turn, its white squares all connect through
shared sides, and each of them is in a word of at least three letters, both across and down.

- **Mirror images** count once together, and a pattern that is its own reflection counts once. For
  these patterns, swapping left and right gives the same image as swapping top and bottom.
- **Diagonal flips and quarter turns** count as separate patterns, since they trade across words
  for down words. They count once only if they give back the pattern itself or its mirror image.
- **All-black edges** are allowed, however many. So the 6-word pattern above is an open 3 by 3 block
  inside a black border.
- **The all-black grid** has no words, and isn't counted.

## The search
It decides the squares in reading order as far as the center, each with its partner under a half
turn. It backtracks if that square, or the one to its left or above it, is left in too short a word.
Each finished grid is checked against all three conditions, with a flood fill for pockets, and is
counted unless its mirror image was.

## What's proved, and what's tested
Proved for every width, against the definition in src/definition.stet:
- No qualifying pattern is missed: either it or its mirror image is counted.
- Every counted pattern qualifies, so none has a sealed-off pocket or a short word.
- Two different patterns that mirror each other are never both counted.
- The mirror image of a qualifying pattern qualifies too, and has as many words, so it doesn't
  matter which of the two is kept. Swapping top and bottom gives that same image.
- The table has one row for each word count that occurs, in rising order, and no row of 0 patterns.
  Each row's number is how many counted patterns have that many words.
- The total is the number of patterns counted, and the rows add up to it.
- Once a width has been read, the command prints that width's table and nothing else.
- If the arguments are refused, it prints no table, and exits with code 2.
- Working out the table and laying it out always end.
- The command can only crash by running out of stack or memory, or if its output can't be written.

Where the proofs stop, and only tests go on:
- **The definitions.** The proofs take "connected" to mean that no group of white squares is sealed
  off from the rest, and count a word by its first square. At every width, the tests compare the
  patterns found and the table with those of a model, which walks from square to square and splits
  lines into words.
- **Reading the width, and laying the table out as text.** It isn't proved that each width from 1 to
  9 is accepted, or that the text shows every row. The tests compare the whole output at every
  width, the help, and the refusals of some bad arguments.
- **Time and stack.** test/widest.sh runs the built program on widths 6 to 9, and gives each ten
  seconds.

The model (src/model.tests and src/stacking.tests) calls none of the program's code. It finds its
patterns by stacking whole rows, and up to width 5 that's compared with trying every symmetric grid.
It works out the tables in test/tables again. It also lists every grid whose only fault
is a pocket, and the tests see each one refused.
