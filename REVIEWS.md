# Reviews

## 2027-01-06, at 7003508
No wrong table or list was found. There's one minor bug, in the message for a refusal.

### Bug: a malformed value with a space in it is blamed on the width
    $ gridcount 9 --words 26- 30
    $ gridcount 9 --words 26, 28
    $ gridcount 9 --across=9, 7, 7
    $ gridcount 9 --max-black 1, 4
    $ gridcount 9 --list --limit 1, 000

- **The right answer** is a message that names the option. Each value (`26-`, `26,`, `9,`, `1,`) is
  malformed, and README.md says that a malformed value is refused with "a message that names the
  option". `9 --words 26-`, `9 --across 9, 7, 7` and `9 --black-at=1, 5` all get one.
- **What it did:** each printed `gridcount: too many arguments for WIDTH: expected 1 (see --help)`.
  The exit code was 2 and standard output was empty, as they should be.

### For the owner to decide
- **Which mirror image does `--black-at` look at?** This is the open question in NOTES.md, and the
  program does what that says. Width 4 with `--black-at 1,1 --list` draws a pattern with black top
  left and bottom right corners, which the plain list only shows as its mirror image. So off the
  middle row and column, you can get more patterns than you'd find by reading through the plain
  list, and `1,1` and `1,9` give the same table (16,099 patterns at width 9). None is missed.

### What was tried
- **A separate model,** written for this review and not committed. The built program matched its
  table and its list, byte for byte, in all 1,294 cases: every width with no options, every square
  of every width for `--black-at`, and 1,000 random mixes of options at widths 3 to 9, in random
  order and with and without `=`. The slowest run took under 0.2 seconds.
- **About 100 odd command lines:** empty, missing and repeated values, `--`, misspelled options,
  leading zeros, numbers just past 2^8, 2^32, 2^56 and 2^64, bytes that aren't UTF-8, 60,000 lengths
  for `--across`, and a number of 100,000 digits. None crashed or gave a wrong answer.
- **Output and stack:** a full disk is reported, with exit code 101. Width 9 runs in a 256 KB stack.
- **What's called proved.** In a scratch copy, `stet prove` still passed with `--black-at` dropped
  after it was read, and with every listed pattern printed as its mirror image. The program does
  neither, but only its tests say so.
