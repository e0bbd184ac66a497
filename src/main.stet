import cli
import io
import ./arguments { Lengths, Limit, Range, Square, Whole }
import ./listing
import ./narrowing { Narrowing }
import ./pattern { Width, max_width }
import ./tabulation

// Counts the symmetric crossword patterns of a square grid, by their number of words.
// A pattern and its left-right mirror image count once. Diagonal flips and quarter turns count
// separately. All-black edges are allowed, but the all-black grid isn't counted.
data Options {
  width: Width,       // squares along each side, 1 to 9
  words: Range?,      // only patterns with N words, or with LOW to HIGH
  max_black: Whole?,  // only patterns with at most N black squares
  full_size: Bool,    // only patterns with no all-black edge
  across: Lengths?,   // only patterns with a separate across word of each length, as in 9,7,7
  black_at: Square?,  // only patterns with that square black, where 1,1 is the top left
  list: Bool,         // draw the patterns in place of the table, fewest black squares first
  limit: Limit?,      // with --list, draw only the first N
}
  where list or limit is none, "--limit needs --list",
    black_at is not some(square) or square.is_inside(width), "--black-at is outside the grid"

Options is cli.Cli {
  width as "WIDTH",
  words as "--words N|LOW-HIGH",
  max_black as "--max-black N",
  across as "--across LENGTHS",
  black_at as "--black-at ROW,COLUMN",
  limit as "--limit N"
}

const flags: [Literal] = ["--full-size", "--list"]

fn Options.narrowing(self) -> Narrowing {
  Narrowing {
    words: @words,
    max_black: @max_black?.value,
    full_size: @full_size,
    across: @across,
    black_at: @black_at,
  }
}

fn read_options() -> Options {
  claim if succeeds { cli.read<Options> returned result }

  options = cli.read<Options>("gridcount", reject_repeats: true) catch e {
    fail refusal(e, Env.args().map(word => word[..]))
  }

  // `reject_repeats` only covers the options that take a value. By now, an argument that looks
  // like a flag is one, since it would have been refused as a value or a width.
  for flag in flags {
    if Env.args().count(argument => argument == flag) > 1 {
      fail cli.invalid("gridcount", "{flag} was given twice")
    }
  }

  options
}

// Chooses which fault to report, for a command line that was refused with `error`. std/cli counts
// the loose arguments before it reads any value, so it would blame WIDTH for `9 --words 26- 30`.
fn refusal(take error: cli.Error, words: [Str]) -> cli.Error {
  // There's no telling whether what follows a misspelled option was meant as its value.
  if error.reason is :unknown_option | :two_dashes { return error }

  parts = take_apart(words)
  if parts.loose is [width] and is_out_of_range(width) {
    return cli.invalid("gridcount", "WIDTH must be 1 to {max_width}")
  }

  for option in parts.options {
    if fault_in(option) is some(fault) and fault.reason is :invalid { return fault }
  }

  // The usual advice, to join the value to its option, is no help: no square starts with a dash.
  if error.reason is :value_starts_with_dash and error.name == "--black-at" {
    return cli.invalid("gridcount", "--black-at {arguments.bad_square}")
  }

  error
}

// True for an integer that isn't a width, however many digits it has.
fn is_out_of_range(width: Str) -> Bool {
  number = width.parse_int() catch e { return e is not :malformed }
  Width.of(number) is none
}

data Parts {
  options: List<[Str]>,  // each option, along with any value
  loose: List<Str>,      // the arguments that are neither an option nor an option's value
}

// Asks std/cli what each argument is, so that the two agree on such arguments as `-3` and `-`.
fn take_apart(words: [Str]) -> Parts {
  end = words.find("--") else words.size
  var parts = Parts { options: [], loose: [] }, at = 0
  while at < end {
    size = if at + 1 < end and takes_value(words[at], words[at + 1]) { 2 } else { 1 }
    if is_loose(words[at]) {
      parts.loose.push(words[at])
    } else {
      parts.options.push(words[at..at + size])
    }

    at += size
  }

  if end < words.size { parts.loose.extend(words[end + 1..]) }
  parts
}

fn is_loose(word: Str) -> Bool { fault_in([word])?.reason is some(:too_many) }

fn takes_value(word: Str, next: Str) -> Bool {
  fault_in([word])?.reason is some(:missing_value)
    and fault_in([word, next])?.reason is not some(:value_starts_with_dash)
}

// Returns what std/cli finds wrong with `words` by themselves. They're read after the widest width
// and `--list`, which every good value goes with.
fn fault_in(words: [Str]) -> cli.Error? {
  widest = "{max_width}"
  _ = cli.parse<Options>("gridcount", [widest[..], "--list"] + words) catch e { return e }
  none
}

fn answer(options: Options) -> Text {
  if options.list {
    listing.list_text(options.width, options.narrowing(), options.limit?.value)
  } else {
    tabulation.lay_out(tabulation.table_cells(options.width, options.narrowing()))
  }
}

fn main() -> u8 {
  claim never panics except ["deep recursion"]
  claim never uses Log except [cli.report]
  claim read_options called

  // A width gets its table or its list, and no message beside it.
  claim every read_options returned options {
    result == 0
      and io.printed()
        == if options.list {
          "{listing.list_text(options.width, options.narrowing(), options.limit?.value)}\n"
        } else {
          "{tabulation.lay_out(tabulation.table_cells(options.width, options.narrowing()))}\n"
        }
      and not cli.report called
  }

  // A refusal can't be mistaken for an answer.
  claim every read_options failed _ { result == 2 and io.printed() == "" }

  options = read_options() catch e { return cli.report(e) }
  Console.print(answer(options))
  0
}
