// Command lines for tests to draw. Each is put together from options and loose arguments, so a test
// knows what's wrong with it without having to read it back.
import shlex

// A flag has no value that's good.
pub table Option | spelling: Str | good_value: Str? {
  words          | "--words"     | "26-30"
  max_black      | "--max-black" | "14"
  full_size      | "--full-size" | none
  across         | "--across"    | "9"
  black_at       | "--black-at"  | "1,1"
  list           | "--list"      | none
  limit          | "--limit"     | "20"
}

// Each of these is malformed whichever option it's given to.
pub table BadValue | spelling: Str {
  empty            | ""
  dash             | "-"
  open_range       | "26-"
  open_list        | "9,"
  spaced           | "- 30"
  negative         | "-3"
  fraction         | "-.5"
  equals_sign      | "=3"
  beyond_nine      | "1,12"
}

pub table BadWidth | spelling: Str {
  zero             | "0"
  ten              | "10"
  padded           | "015"
  signed           | "+15"
  negative         | "-3"
  huge             | "99999999999999999999999"
  huge_negative    | "-99999999999999999999999"
}

pub data Given { option: Option, bad_value: BadValue?, is_joined: Bool }

fn Given.arguments(self) -> List<Text> {
  name = @option.spelling
  some(value) = (@bad_value?.spelling else @option.good_value) else return [name]

  // Whatever follows a flag and a space is loose, so it takes `=` to give a flag a value.
  if @is_joined or @option.good_value is none { ["{name}={value}"] } else { [name, value] }
}

// Keeps the first use of each option.
pub fn once_each(options: [Given]) -> List<Given> {
  var kept = List<Given>()
  for given in options {
    if not kept.any(earlier => earlier.option == given.option) { kept.push(given) }
  }

  kept
}

// Puts each loose argument before, between or after the options, in the gap that its number picks.
pub fn line(options: [Given], loose: [(Str, Size)]) -> Text {
  var pieces = options.map(given => given.arguments())
  for (argument, gap) in loose { pieces.insert(gap % (pieces.size + 1), [argument]) }
  pieces.flat_map(piece => piece.map(argument => shlex.quote(argument))).join(" ")
}
