// Chooses which fault a refusal names.
import cli
import ./arguments
import ./options { Options, program_name }
import ./pattern { Width, max_width }

// Chooses which fault to report, for a command line that was refused with `error`. std/cli counts
// the loose arguments before it reads any value, so it would blame WIDTH for `9 --words 26- 30`.
pub fn refusal(take error: cli.Error, words: [Str]) -> cli.Error {
  // There's no telling whether what follows a misspelled option was meant as its value.
  if error.reason is :unknown_option | :two_dashes { return error }

  parts = take_apart(words)
  if parts.loose is [width] and is_out_of_range(width) {
    return cli.invalid(program_name, "WIDTH must be 1 to {max_width}")
  }

  for option in parts.options {
    if fault_in(option) is some(fault) and fault.reason is :invalid { return fault }
  }

  // The usual advice, to join the value to its option, is no help: no square starts with a dash.
  if error.reason is :value_starts_with_dash and error.name == "--black-at" {
    return cli.invalid(program_name, "--black-at {arguments.bad_square}")
  }

  error
}

// True for an integer that isn't a width, however many digits it has.
fn is_out_of_range(width: Str) -> Bool {
  number = width.parse_int() catch e { return e is not :malformed }
  Width.of(number) is none
}

data Parts {
  options: List<[Str]>,  // each option, along with any value
  loose: List<Str>,      // the arguments that are neither an option nor an option's value
}

// Asks std/cli what each argument is, so that the two agree on such arguments as `-3` and `-`.
fn take_apart(words: [Str]) -> Parts {
  end = words.find("--") else words.size
  var parts = Parts { options: [], loose: [] }, at = 0
  while at < end {
    size = if at + 1 < end and takes_value(words[at], words[at + 1]) { 2 } else { 1 }
    if is_loose(words[at]) {
      parts.loose.push(words[at])
    } else {
      parts.options.push(words[at..at + size])
    }

    at += size
  }

  if end < words.size { parts.loose.extend(words[end + 1..]) }
  parts
}

fn is_loose(word: Str) -> Bool { fault_in([word])?.reason is some(:too_many) }

fn takes_value(word: Str, next: Str) -> Bool {
  fault_in([word])?.reason is some(:missing_value)
    and fault_in([word, next])?.reason is not some(:value_starts_with_dash)
}

// Returns what std/cli finds wrong with `words` by themselves. They're read after the widest width
// and `--list`, which every good value goes with.
fn fault_in(words: [Str]) -> cli.Error? {
  widest = "{max_width}"
  _ = cli.parse<Options>(program_name, [widest[..], "--list"] + words) catch e { return e }
  none
}
