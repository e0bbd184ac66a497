# Reviews

## 2027-01-06, at 7003508
No wrong table or list was found. There's one minor bug, in the message for a refusal.

### Bug: a malformed value with a space in it is blamed on the width
    $ gridcount 9 --words 26- 30
    $ gridcount 9 --words 26, 28
    $ gridcount 9 --across=9, 7, 7
    $ gridcount 9 --max-black 1, 4
    $ gridcount 9 --list --limit 1, 000

- **The right answer** is a message that names the option. Each value (`26-`, `26,`, `9,`, `1,`) is
  malformed, and README.md says that a malformed value is refused with "a message that names the
  option". `9 --words 26-`, `9 --across 9, 7, 7` and `9 --black-at=1, 5` all get one.
- **What it did:** each printed `gridcount: too many arguments for WIDTH: expected 1 (see --help)`.
  The exit code was 2 and standard output was empty, as they should be.

### For the owner to decide
- **Which mirror image does `--black-at` look at?** This is the open question in NOTES.md, and the
  program does what that says. Width 4 with `--black-at 1,1 --list` draws a pattern with black top
  left and bottom right corners, which the plain list only shows as its mirror image. So off the
  middle row and column, you can get more patterns than you'd find by reading through the plain
  list, and `1,1` and `1,9` give the same table (16,099 patterns at width 9). None is missed.

### What was tried
- **A separate model,** written for this review and not committed. The built program matched its
  table and its list, byte for byte, in all 1,294 cases: every width with no options, every square
  of every width for `--black-at`, and 1,000 random mixes of options at widths 3 to 9, in random
  order and with and without `=`. The slowest run took under 0.2 seconds.
- **About 100 odd command lines:** empty, missing and repeated values, `--`, misspelled options,
  leading zeros, numbers just past 2^8, 2^32, 2^56 and 2^64, bytes that aren't UTF-8, 60,000 lengths
  for `--across`, and a number of 100,000 digits. None crashed or gave a wrong answer.
- **Output and stack:** a full disk is reported, with exit code 101. Width 9 runs in a 256 KB stack.
- **What's called proved.** In a scratch copy, `stet prove` still passed with `--black-at` dropped
  after it was read, and with every listed pattern printed as its mirror image. The program does
  neither, but only its tests say so.

## 2027-01-06, at bfa43d5
This review looked where the one above didn't. No wrong table or list was found. There's one more
minor bug in the message for a refusal. The bug above is still there, and its question still open.

### Bug: a width that's too large is blamed on a good `--black-at`
    $ gridcount 15 --black-at 1,12
    $ gridcount --black-at 8,10 11

- **The right answer** is `WIDTH must be 1 to 9`, as `15 --black-at 1,5` and `15 --across 15,11`
  get. The width is the only fault: TICKET.md asks for two numbers "each from 1 to the width", and
  these are. A constructor could well try 15, the usual size of a crossword.
- **What it did:** each printed `gridcount: --black-at must be ROW,COLUMN, each from 1 to the width,
  separated by a comma alone (see --help)`. Her value already meets that, and nothing says that the
  width is wrong. The exit code was 2 and standard output was empty, as they should be.

### More inputs for the earlier bug
`9 --words= 26` is also blamed on WIDTH. So are `9 --words 26 - 30` and `9 --across 9 7 7`, though
there the option's own value is good, and the rest could fairly be called stray arguments.

### What was tried
- **Every short command line:** all 137,561 of up to four arguments, from 19 good and bad ones. The
  program accepted the same 873 as a separate reader, and each printed what its plainest spelling
  does. The rest got exit code 2, one line of message and no output.
- **Every order** of the width and all seven options. All 40,320 printed the same list.
- **The edge of each option,** at widths 3 to 9: every `--max-black`, every word count as either end
  of `--words`, each `--across` length repeated until no pattern has that many, and every two or
  three lengths that fit. In all 1,242 cases, the table and the list matched the plain list filtered
  by a separate script. `--limit` is right at one below, at and one above the total for width 9.
- **Known answers.** With mirror images put back, `--full-size --list` gives 1, 3, 12, 48, 312, 2,190
  and 31,187 grids for widths 3 to 9. Those are the published counts of crossword grids, as recalled
  and not looked up. At each width, every grid's diagonal flip is listed, itself or mirrored.
- **Where it runs.** The list for width 9 was the same on a terminal, even one 8 columns wide, with
  other locales or no environment, with 16 running at once, and into a pipe that stalled for a
  minute, blocking or not. It took under 60 MB. An interrupt ends it at once, without the `Shown`
  line. A closed standard output, or a file that's cut short, is reported with exit code 101.
- **The release.** In a scratch copy, `stet release` passed, and its program matched the plain build
  on 54 command lines. README.md's four examples print just what it shows.
