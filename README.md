# gridcount

Counts the symmetric crossword patterns of a square grid, 1 to 9 squares wide, by word count.

    $ stet build -o tmp/gridcount
    $ tmp/gridcount 5
    Words  Patterns
        6         1
        8         2
       10         7
    Total        10

Width 9 has 17,880 patterns, and takes about a twentieth of a second. A word count that no pattern
has gets no row, so widths 1 and 2 show only a total of 0. Any other width exits with code 2.

## What counts
A pattern qualifies when it looks the same after a half turn, its white squares all connect through
shared sides, and each of them is in a word of at least three letters, both across and down.

- **Mirror images** count once together, and a pattern that is its own reflection counts once. For
  these patterns, swapping left and right gives the same image as swapping top and bottom.
- **Diagonal flips and quarter turns** count as separate patterns, since they trade across words
  for down words. They count once only if they give back the pattern itself or its mirror image.
- **All-black edges** are allowed, however many. So the 6-word pattern above is an open 3 by 3 block
  inside a black border.
- **The all-black grid** has no words, and isn't counted.

## The search
It decides the squares in reading order as far as the center, each with its partner under a half
turn, and backtracks as soon as it has made a word too short. Each finished grid is checked against
all three conditions, with a flood fill for pockets, and is counted unless its mirror image was.

## What's proved, and what's tested
Proved for every width, against the definition in src/definition.stet:
- No qualifying pattern is missed: either it or its mirror image is counted.
- Every counted pattern qualifies, so none has a sealed-off pocket or a short word.
- Two different patterns that mirror each other are never both counted.
- The mirror image of a qualifying pattern qualifies too, and has as many words, so it doesn't matter
  which of the two is kept. Swapping top and bottom gives that same image.
- The number for each word count is how many counted patterns have that many words, where a word is
  counted by its first square. None of those numbers is 0, and they add up to the number of patterns
  counted.
- The table has one row for each word count that occurs, in rising order, and its total is the number
  of patterns counted. Once a width has been read, the command prints just that width's table.
- Working out the table always ends, and can't crash except by running out of stack or memory.

Only tested: reading the width, laying the table's cells out as text, and finishing quickly within
the stack. The tests run every width. Widths up to 5 are compared with a model that tries every
symmetric grid, and 6 to 9 with tables from a separately written search.
