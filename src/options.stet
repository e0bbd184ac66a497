// Declares the command line. The comments on `Options` and its fields are printed as the help.
import cli
import ./arguments { Lengths, Limit, Range, Square, Whole }
import ./narrowing { Narrowing }
import ./pattern { Width }

pub const program_name: Literal = "gridcount"

// Counts the symmetric crossword patterns of a square grid, by their number of words.
// A pattern and its left-right mirror image count once. Diagonal flips and quarter turns count
// separately. All-black edges are allowed, but the all-black grid isn't counted.
pub data Options {
  width: Width,       // squares along each side, 1 to 9
  words: Range?,      // only patterns with N words, or with LOW to HIGH
  max_black: Whole?,  // only patterns with at most N black squares
  full_size: Bool,    // only patterns with no all-black edge
  across: Lengths?,   // only patterns with a separate across word of each length, as in 9,7,7
  black_at: Square?,  // only patterns with that square black, where 1,1 is the top left
  list: Bool,         // draw the patterns in place of the table, fewest black squares first
  limit: Limit?,      // with --list, draw only the first N
}
  where list or limit is none, "--limit needs --list",
    black_at is not some(square) or square.is_inside(width), "--black-at is outside the grid"

Options is cli.Cli {
  width as "WIDTH",
  words as "--words N|LOW-HIGH",
  max_black as "--max-black N",
  across as "--across LENGTHS",
  black_at as "--black-at ROW,COLUMN",
  limit as "--limit N"
}

pub fn Options.narrowing(self) -> Narrowing {
  Narrowing {
    words: @words,
    max_black: @max_black?.value,
    full_size: @full_size,
    across: @across,
    black_at: @black_at,
  }
}
