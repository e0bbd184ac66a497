// Builds the command lines that tests run. Each is put together from options and loose arguments,
// so a test knows what it asks for, or what's wrong with it, without having to read it back.
import shlex
import ./arguments { Length, Lengths, Range, Square }
import ./narrowing { Narrowing }
import ./pattern { Width }

// A flag has no value that's good.
pub table Option | spelling: Str | good_value: Str? {
  words          | "--words"     | "26-30"
  max_black      | "--max-black" | "14"
  full_size      | "--full-size" | none
  across         | "--across"    | "9"
  black_at       | "--black-at"  | "1,1"
  list           | "--list"      | none
  limit          | "--limit"     | "20"
}

// Generated options are kept near what a small grid has, so that many of them leave some patterns.
type Few = Int where 0 <= it <= 24
type FewLengths = List<Length> where it.size <= 3

pub data Choices {
  words: (Few, Few)?,
  max_black: Few?,
  full_size: Bool,
  across: FewLengths,
  black_at: Square?,
}

// A square that's beyond the edge is wrapped around, into the grid.
pub fn Choices.narrowing(self, width: Width) -> Narrowing {
  var times = Map<Length, Int>()
  for length in @across { times.increment(length) }
  Narrowing {
    words: @words.map(((low, more)) => Range { low, high: low + more }),
    max_black: @max_black,
    full_size: @full_size,
    across: if times.is_empty() { none } else { Lengths { times } },
    black_at: @black_at.map(square => {
      Square { row: (square.row - 1) % width + 1, column: (square.column - 1) % width + 1 }
    }),
  }
}

// A good command line, which asks for the table of just these patterns.
pub fn asking_for(width: Width, narrowing: Narrowing) -> Text {
  var line = "{width}"
  if narrowing.words is some(range) { line += " --words {range.low}-{range.high}" }
  if narrowing.max_black is some(most) { line += " --max-black {most}" }
  if narrowing.full_size { line += " --full-size" }
  if narrowing.across is some(lengths) { line += " --across {lengths}" }
  if narrowing.black_at is some(square) { line += " --black-at {square.row},{square.column}" }
  line
}

// Each of these is malformed whichever option it's given to.
pub table BadValue | spelling: Str {
  empty            | ""
  dash             | "-"
  open_range       | "26-"
  open_list        | "9,"
  spaced           | "- 30"
  negative         | "-3"
  fraction         | "-.5"
  equals_sign      | "=3"
  beyond_nine      | "1,12"
}

pub table BadWidth | spelling: Str {
  zero             | "0"
  ten              | "10"
  padded           | "015"
  signed           | "+15"
  negative         | "-3"
  huge             | "99999999999999999999999"
  huge_negative    | "-99999999999999999999999"
}

pub type Loose = good_width | bad_width(BadWidth) | word | dash

pub fn Loose.spelling(self) -> Str {
  match self {
    :good_width => "3"
    :bad_width(width) => width.spelling
    :word => "7,"
    :dash => "-"
  }
}

pub data Given { option: Option, bad_value: BadValue?, is_joined: Bool }

fn Given.arguments(self) -> List<Text> {
  name = @option.spelling
  some(value) = (@bad_value?.spelling else @option.good_value) else return [name]

  // Whatever follows a flag and a space is loose, so it takes `=` to give a flag a value.
  if @is_joined or @option.good_value is none { ["{name}={value}"] } else { [name, value] }
}

// Keeps the first use of each option.
pub fn once_each(options: [Given]) -> List<Given> {
  var kept = List<Given>()
  for given in options {
    if not kept.any(earlier => earlier.option == given.option) { kept.push(given) }
  }

  kept
}

// Puts each loose argument before, between or after the options, in the gap that its number picks.
pub fn made_of(options: [Given], loose: [(Str, Size)]) -> Text {
  var pieces = options.map(given => given.arguments())
  for (argument, gap) in loose { pieces.insert(gap % (pieces.size + 1), [argument]) }
  pieces.flat_map(piece => piece.map(argument => shlex.quote(argument))).join(" ")
}
