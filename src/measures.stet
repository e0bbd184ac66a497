// Counts the words and the black squares of one pattern. Each count is proved to match its
// definition in definition.stet.
import ./definition { across_words_in, black_squares_in, words_starting_in }
import ./pattern { Line, Pattern, max_width }

// A word may have just one or two letters here, since the pattern needn't qualify.
pub type WordLength = Int where 1 <= it <= max_width

// Counts the unbroken runs of white squares, across and down, by their first squares.
pub fn word_count(grid: Pattern) -> Size {
  claim result == range_list(0, grid.width).sum(row => words_starting_in(grid, row, grid.width))

  var words = 0
  for row in 0..grid.width {
    spec words_above = words
    for column in 0..grid.width {
      invariant words == words_above + words_starting_in(grid, row, column)

      if not grid.is_white(row, column) { continue }
      if not grid.is_white(row, column - 1) { words += 1 }
      if not grid.is_white(row - 1, column) { words += 1 }
    }
  }

  words
}

pub fn black_count(grid: Pattern) -> Size {
  claim result == range_list(0, grid.width).sum(row => black_squares_in(grid, row, grid.width))

  var black = 0
  for row in 0..grid.width {
    spec black_above = black
    for column in 0..grid.width {
      invariant black == black_above + black_squares_in(grid, row, column)

      if not grid.is_white(row, column) { black += 1 }
    }
  }

  black
}

// Counts the across words of exactly this many letters, by their first squares.
pub fn across_count(grid: Pattern, length: WordLength) -> Size {
  claim result
    == range_list(0, grid.width).sum(row => across_words_in(grid, length, row, grid.width))

  var words = 0
  for row in 0..grid.width {
    spec words_above = words
    for column in 0..grid.width {
      invariant words == words_above + across_words_in(grid, length, row, column)

      if starts_across_word(grid, length, row, column) { words += 1 }
    }
  }

  words
}

fn starts_across_word(grid: Pattern, length: WordLength, row: Line, column: Line) -> Bool {
  claim result == definition.is_across_word(grid, length, row, column)

  if grid.is_white(row, column - 1) or grid.is_white(row, column + length) { return false }
  for at in column..column + length {
    if not grid.is_white(row, at) { return false }
  }

  true
}
