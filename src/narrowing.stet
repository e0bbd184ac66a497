// Decides whether one pattern meets the narrowing options.
import ./arguments { Lengths, Range, Square }
import ./definition
import ./measures { across_count, black_count, word_count }
import ./pattern { Line, Pattern, max_width }

// An option that wasn't given rules nothing out.
pub data Narrowing {
  words: Range? = none,
  max_black: Size? = none,
  full_size: Bool = false,
  across: Lengths? = none,
  black_at: Square? = none,
}

pub fn Narrowing.allows(self, grid: Pattern) -> Bool {
  claim result == definition.meets(grid, self)

  if @lacks_black_square(grid) { return false }
  if @words is some(range) and not (range.low <= word_count(grid) <= range.high) { return false }
  if @max_black is some(most) and black_count(grid) > most { return false }
  if @full_size and not is_full_size(grid) { return false }
  if @across is some(lengths) and not has_across_words(grid, lengths) { return false }
  true
}

// This is the only option that a pattern can meet when its mirror image doesn't.
pub fn Narrowing.lacks_black_square(self, grid: Pattern) -> Bool {
  @black_at is some(square) and grid.is_white(square.row - 1, square.column - 1)
}

fn has_across_words(grid: Pattern, lengths: Lengths) -> Bool {
  lengths.times.all((length, times) => across_count(grid, length) >= times)
}

fn is_full_size(grid: Pattern) -> Bool {
  claim result == definition.is_full_size(grid)

  last = grid.width - 1
  edge_has_white(at => grid.is_white(0, at))
    and edge_has_white(at => grid.is_white(last, at))
    and edge_has_white(at => grid.is_white(at, 0))
    and edge_has_white(at => grid.is_white(at, last))
}

// `is_white` describes the squares along one edge.
fn edge_has_white(is_white: fn(Line) -> Bool) -> Bool {
  for at in 0..max_width {
    if is_white(at) { return true }
  }

  false
}
