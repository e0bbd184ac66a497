# gridcount

gridcount is a terminal command for crossword constructors who want to know how many small grids are
possible. Give it a width from 1 to 9, and it counts the symmetric patterns of black and white
squares that a square grid of that width can have, by their number of words. It can also narrow them
down to those that suit a puzzle, and draw them.

Build it from the top of this project, and then run it with a width:

    $ stet build -o tmp/gridcount
    $ tmp/gridcount 5
    Words  Patterns
        6         1
        8         2
       10         7
    Total        10

So a 5 by 5 grid has ten patterns, and seven of them have 10 words. Width 9 has 17,880 patterns, and
takes about a tenth of a second. A word count that no pattern has gets no row, so widths 1 and 2
show only a total of 0.

## What counts
A *word* is an unbroken run of white squares, across or down. A pattern *qualifies* when it looks
the same after a half turn, its white squares all connect through shared sides, and each of them is
in a word of at least three letters, both across and down. Only qualifying patterns are counted.

- **Mirror images** count once together, and a pattern that is its own reflection counts once. For
  these patterns, swapping left and right gives the same image as swapping top and bottom.
- **Diagonal flips and quarter turns** count as separate patterns, since they trade across words
  for down words. They count once only if they give back the pattern itself or its mirror image.
- **All-black edges** are allowed, however many, unless `--full-size` is given. So the 6-word
  pattern of width 5 is an open 3 by 3 block inside a black border.
- **The all-black grid** has no words, and is never counted or listed.

## Finding grids to fill
Say you have theme entries of 9, 7 and 7 letters, and want 26 to 30 words and at most 14 black
squares. This says how many patterns would do:

    $ tmp/gridcount 9 --across 9,7,7 --words 26-30 --max-black 14
    Words  Patterns
       26       133
       28        61
    Total       194

And this draws the first two, with `.` for white and `#` for black:

    $ tmp/gridcount 9 --across 9,7,7 --words 26-30 --max-black 14 --list --limit 2
    26 words, 7 black
    .........
    .........
    .........
    .......##
    ...###...
    ##.......
    .........
    .........
    .........

    26 words, 7 black
    .....#...
    .........
    .........
    .......##
    ....#....
    ##.......
    .........
    .........
    ...#.....

    Shown 2 of 194

If a four-letter entry is to open the top row, the fifth square of that row has to be black:

    $ tmp/gridcount 9 --black-at 1,5 --across 9,7,7 --words 26-30 --max-black 14
    Words  Patterns
       26        63
       28        32
    Total        95

| Option | What it does |
|-|-|
| `--words N`, `--words LOW-HIGH` | Keeps patterns with that many words, both ends included. |
| `--max-black N` | Keeps those with at most N black squares, counting any in all-black edges. |
| `--full-size` | Keeps those with no all-black edge. |
| `--across 9,7,7` | Keeps those with a separate across word of exactly each length, from 3 to 9. |
| `--black-at ROW,COLUMN` | Keeps those with that square black, even in an all-black edge. `1,1` is the top left. |
| `--list` | Draws the patterns in place of the table. |
| `--limit N` | With `--list`, draws only the first N, where N is 1 or more. |

Options go in any order, and a pattern has to meet all that are given. If none does, the total is 0.
A value follows its option after a space or `=`, and has no spaces in it. Whatever follows a space
is read as another argument, so write `--across 9,7,7` and not `--across 9, 7, 7`.

The list has the fewest black squares first. Ties go to the fewest words, and then to the *whiter*
pattern, which is the one that's white at the first square where they differ, reading row by row. A
pattern and its mirror image are listed once, drawn as the whiter of the two. The whole list for
width 9 also takes about a tenth of a second.

With `--black-at`, a pattern and its mirror image count once if either has that square black. If
only one of them does, that one is drawn, even if the other is whiter, and it takes its place in the
list as drawn. So every drawing has the black square just where you asked for it.

## When a command is refused
A missing or malformed value, a square outside the grid, an unknown option, an option given twice,
or `--limit` without `--list` is refused, as is anything but one width from 1 to 9. A refusal has
exit code 2, one line of message, and nothing on standard output.

An argument is *loose* if it's neither an option nor an option's value. The message is about the
first of these that applies, though an unknown option may be reported ahead of them:

1. There's exactly one loose argument, and it's an integer outside 1 to 9. `15 --black-at 1,12` gets
   `WIDTH must be 1 to 9`.
2. An option's value is malformed. `9 --words 26- 30` is told the form that `--words` takes.
3. Something else is wrong. `9 --across 9 7 7` gets `too many arguments for WIDTH`, since the value
   `9` is good and each `7` is loose.

## The search
The search decides the squares in reading order as far as the center, each with its partner under a
half turn. It backtracks if that square, or the one to its left or above it, is left in too short a
word. Each finished grid is checked against all three conditions, with a flood fill for pockets, and
is counted if it meets the options, unless its mirror image is whiter and meets them too.

## What's proved, and what's tested
What follows is proved for every width and all options.

These are proved of the patterns that count:
- No qualifying pattern that meets the options is missed: either it or its mirror image is counted.
- Every counted pattern qualifies, so none has a sealed-off pocket or a short word, and it meets
  every option.
- Two different patterns that mirror each other are never both counted.
- The mirror image of a qualifying pattern qualifies too, has as many words and meets the same
  options, apart from `--black-at`. Swapping top and bottom gives that same image.

These are proved of the table and the list, before they're laid out as text:
- The table has one row for each word count that occurs, in rising order, and no row of 0 patterns.
  Each row's number is how many counted patterns have that many words.
- The total is the number of patterns counted, and the rows add up to it.
- With no limit, the list has as many patterns of each word count as the table says.
- Every listed pattern qualifies and meets every option, so it's black where `--black-at` asks.
- With no limit, every qualifying pattern that meets the options is listed exactly once, itself or
  as its mirror image. If both meet the options, the whiter is listed.
- The list is in the order given above. A limit keeps just its first N, and the last line gives the
  number shown and the table's total.
- Each row of a pattern has `.` for a white square and `#` for a black one.

These are proved of the command:
- If the arguments are accepted, it prints one table or list and nothing else.
- If they're refused, it prints nothing on standard output, and exits with code 2.
- Working out the table or the list, and laying it out, always end.
- It can only crash by running out of stack or memory, or if its output can't be written.

These are only tested:
- **Using the options that you typed.** It isn't proved which command lines are accepted, that
  they're read correctly, or that each option is then passed on to the search. The tests try each
  width and option, the help, and the refusals of some bad arguments.
- **What a refusal says.** The tests compare the whole message with the order given above, for each
  option with malformed values, and for generated mixes of options and loose arguments.
- **Laying out the text.** It isn't proved that the printed table shows every row unchanged, or that
  each drawing shows the listed pattern, the right way round and under a true heading. The tests
  compare the whole output at every width.
- **That the definitions say what's meant.** Those in src/definition.stet take "connected" to mean
  that no group of white squares is sealed off from the rest, and count a word by its first
  square. At every width, the tests compare the patterns found, the table and the list with those of
  a model, which walks from square to square and splits lines into words. Up to width 7, they also
  try generated options, and the list for every square that `--black-at` can name. They try one such
  square at width 8, and two at width 9.
- **Time and stack.** test/widest.sh runs the built program for the tables of widths 6 to 9 and the
  whole list for width 9, with and without `--black-at` at that width, and gives each ten seconds.

The model calls none of the program's code. It's in src/model.tests, src/stacking.tests and
src/expected_output.tests. It finds its patterns by stacking whole rows, and up to width 5 that's
compared with trying every symmetric grid. It works out the tables in test/tables again. It also
lists every grid whose only fault is a pocket, and the tests see each one refused.

## Working on the code
Run `stet prove --thorough` to check the proofs, and `stet test --thorough --scripts` to run the
tests. NOTES.md has the rules that a change must keep.

| File in src | What it does |
|-|-|
| main.stet | Reads the command line, and prints the answer or a refusal. |
| options.stet, arguments.stet | Declare the options and their help, and the forms of their values. |
| refusals.stet | Chooses which fault a refusal names. |
| tabulation.stet, listing.stet | Make the table and the list. |
| census.stet | Keeps one of each pair of mirror images, and counts them by word count. |
| search.stet | Finds the qualifying patterns. |
| rules.stet, narrowing.stet | Decide whether a pattern qualifies, and whether it meets the options. |
| pattern.stet | Holds a square grid. |
| measures.stet, whiteness.stet | Count a pattern's words and black squares, and say which is whiter. |
| definition.stet | Defines the terms that the claims use. |
| mirrors.stet | Proves that a pattern and its mirror image can count as one. |

A file's tests are in the .tests file of the same name, and the top of src/main.tests says where a
case that runs the command belongs. The tests build their command lines in src/command_lines.tests,
and their patterns in src/pictures.tests. The messages that they expect are in
src/expected_refusals.tests.

The definitions, the model, the expected messages and the claim on `main` look like copies of the
code that they check. Keep them separate from it, so that one slip can't change both.
