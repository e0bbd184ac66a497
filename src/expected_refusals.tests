// The refusals that the command should give. Each message is written out here once, and none is
// taken from the program, so that one slip can't change both.
import server/scenarios { CommandResult }
import ./command_lines { Given, Loose, Option }

pub type Fault =
  | width_out_of_range
  | width_not_an_integer
  | no_width
  | too_many_loose
  | malformed(Option)
  | no_value(Option)
  | option_for_value(Option)  // what should be its value looks like another option
  | repeated(Option)
  | square_outside_grid
  | limit_without_list
  | unknown(name: Text)
  | misspelled(name: Text, meant: Option)
  | one_dash(Option)

pub fn refused(fault: Fault) -> CommandResult {
  CommandResult { exit_code: 2, stderr: "gridcount: {message(fault)} (see --help)\n" }
}

fn message(fault: Fault) -> Text {
  match fault {
    :width_out_of_range => "WIDTH must be 1 to 9"
    :width_not_an_integer => "WIDTH has to be an integer"
    :no_width => "too few arguments for WIDTH: expected 1"
    :too_many_loose => "too many arguments for WIDTH: expected 1"
    :malformed(option) => "{option.spelling} {form(option)}"
    :no_value(option) => "{option.spelling} needs a value after it: {placeholder(option)}"
    :option_for_value(option) => "{option.spelling} needs a value after it, "
      + "and a value that starts with a dash has to be joined to it"
    :repeated(option) => "{option.spelling} was given twice"
    :square_outside_grid => "--black-at is outside the grid"
    :limit_without_list => "--limit needs --list"
    :unknown(name) => "unknown option {name}"
    :misspelled(name, meant) => "unknown option {name}. Did you mean {meant.spelling}?"
    :one_dash(option) =>
      "{option.spelling} needs two dashes (or write each letter as a separate option)"
  }
}

// What a refusal says after the name of an option whose value is malformed.
table form(option: Option) -> Str {
  :words              => "must be N or LOW-HIGH, in whole numbers with LOW at most HIGH"
  :max_black          => "must be a whole number, 0 or more"
  :across             => "must be lengths from 3 to 9, separated by commas alone"
  :black_at           => "must be ROW,COLUMN, each from 1 to the width, separated by a comma alone"
  :limit              => "must be a whole number, 1 or more"
  :full_size or :list => "doesn't take a value"
}

fn placeholder(option: Option) -> Str {
  match option {
    :words => "N|LOW-HIGH"
    :max_black | :limit => "N"
    :across => "LENGTHS"
    :black_at => "ROW,COLUMN"
    :full_size | :list => panic("a flag can't lack a value")
  }
}

// The faults that may be named, any one of which will do. There are none if the line is good.
pub fn first_faults(options: [Given], loose: [Loose]) -> List<Fault> {
  if loose is [:bad_width(_)] { return [:width_out_of_range] }

  malformed = options.filter(given => given.bad_value is not none)
  if not malformed.is_empty() { return malformed.map(given => Fault.malformed(given.option)) }

  named = options.map(given => given.option)
  match loose {
    [] => [:no_width]
    [:good_width] if named.has(:limit) and not named.has(:list) => [:limit_without_list]
    [:good_width] => []
    [_] => [:width_not_an_integer]
    else => [:too_many_loose]
  }
}
