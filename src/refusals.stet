// Chooses which fault a refusal names, in the order that README.md gives.
//
// Nothing here keeps a list of the options. To learn what an argument is, or what's wrong with it,
// this hands it to std/cli by itself. So an option that's added later is covered too.
import cli
import system
import ./options { Options, program_name }
import ./pattern { Width, max_width }

// Returns the fault to name, for arguments that std/cli refused with `error`. That isn't always the
// one to name, since std/cli counts the loose arguments before it reads any value. It would blame
// WIDTH for `9 --words 26- 30`.
pub fn first_fault(take error: cli.Error, arguments: [Str]) -> cli.Error {
  // A refusal never turns into a request for help, which would exit with 0.
  claim if result.reason is :help { error.reason is :help }

  // There's no telling whether what follows a misspelled option was meant as its value.
  if error.reason is :unknown_option | :two_dashes { return error }

  parts = take_apart(arguments)
  width_out_of_range(parts.loose)
    else malformed_value(parts.options)
    else square_left_out(error)
    else error
}

// Finds the one fault that std/cli lets through, in arguments that it has accepted. Its
// `reject_repeats` only covers the options that take a value, so any option that's still repeated
// is a flag. Of several, this names the first in alphabetical order.
pub fn repeated_flag(arguments: [Str]) -> cli.Error? {
  claim if result is some(fault) { fault.reason is :invalid }

  var seen = Set<Str>(), repeated = Set<Str>()
  for argument in arguments {
    // No good value or width starts with two dashes.
    if argument.starts_with("--") and not seen.add(argument) { repeated.add(argument) }
  }

  flag = try repeated.keys().min()
  cli.invalid(program_name, "{system.unquoted_line(flag)} was given twice")
}

// Blames the width if it's the only loose argument, and is an integer outside 1 to 9.
fn width_out_of_range(loose: [Str]) -> cli.Error? {
  if loose is [width] and is_out_of_range(width) {
    return cli.invalid(program_name, "WIDTH must be 1 to {max_width}")
  }

  none
}

// True for an integer that isn't a width, however many digits it has.
fn is_out_of_range(width: Str) -> Bool {
  number = width.parse_int() catch e { return e is not :malformed }
  Width.of(number) is none
}

// Blames the first option whose value is malformed.
fn malformed_value(options: [[Str]]) -> cli.Error? {
  claim if result is some(fault) { fault.reason is :invalid }

  for option in options {
    if fault_in(option) is some(fault) and fault.reason is :invalid { return fault }
  }

  none
}

// For `--black-at --list`, std/cli advises joining the value to its option. No square starts with a
// dash, so this answers as if the value were empty, which gives the form of a square.
fn square_left_out(error: cli.Error) -> cli.Error? {
  if error.reason is :value_starts_with_dash and error.name == "--black-at" {
    return malformed_value([["--black-at", ""]])
  }

  none
}

data Parts {
  options: List<[Str]>,  // each option, along with any value
  loose: List<Str>,      // the arguments that are neither an option nor an option's value
}

// Asks std/cli what each argument is, so that the two agree on such arguments as `-3` and `-`.
fn take_apart(arguments: [Str]) -> Parts {
  end = arguments.find("--") else arguments.size
  var parts = Parts { options: [], loose: [] }, at = 0
  while at < end {
    if is_loose(arguments[at]) {
      parts.loose.push(arguments[at])
      at += 1
    } else {
      size = if at + 1 < end and takes_value(arguments[at], arguments[at + 1]) { 2 } else { 1 }
      parts.options.push(arguments[at..at + size])
      at += size
    }
  }

  if end < arguments.size { parts.loose.extend(arguments[end + 1..]) }
  parts
}

// `fault_in` supplies a width of its own, so std/cli takes a loose argument for a second width, and
// finds too many of them. It never says that of an option.
fn is_loose(argument: Str) -> Bool { fault_in([argument])?.reason is some(:too_many) }

// The option lacks a value when it's alone, and `next` doesn't look like another option.
fn takes_value(option: Str, next: Str) -> Bool {
  fault_in([option])?.reason is some(:missing_value)
    and fault_in([option, next])?.reason is not some(:value_starts_with_dash)
}

// Returns what std/cli finds wrong with `arguments` by themselves. They're read after the widest
// width and `--list`, which every good value goes with.
fn fault_in(arguments: [Str]) -> cli.Error? {
  widest = "{max_width}"
  _ = cli.parse<Options>(program_name, [widest[..], "--list"] + arguments) catch e { return e }
  none
}
