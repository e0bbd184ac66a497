// A square grid of black and white squares.
import ./definition

pub const max_width = 9

pub type Width = Int where 1 <= it <= max_width

// A row or a column, counted from 0 at the top left.
pub type Line = Int where 0 <= it < max_width

// A narrower pattern uses the top left of `white`, and leaves the rest false. So two patterns are
// equal just when they look the same.
pub type Pattern { pub readonly width: Width, white: [[Bool; max_width]; max_width] }
  claim every row in 0..max_width {
    every column in 0..max_width {
      if @white[row][column] { row < @width and column < @width }
    }
  }

pub proof fn same_squares_are_equal(a: Pattern, b: Pattern) {
  require a.width == b.width
  require every row: Line, column: Line { a.is_white(row, column) == b.is_white(row, column) }
  claim a == b
}

pub fn Pattern.all_white(width: Width) -> Pattern {
  claim result.width == width
  claim every row in 0..width {
    every column in 0..width { result.is_white(row, column) }
  }

  var white = [[false; max_width]; max_width]
  for row in 0..width {
    for column in 0..width { white[row][column] = true }
  }

  Pattern { width, white }
}

// Everything beyond the edge counts as black, since it ends a word just as a black square does.
pub fn Pattern.is_white(self, row: Int, column: Int) -> Bool {
  0 <= row < @width and 0 <= column < @width and @white[row][column]
}

// The other claims are stated in terms of `is_white`, so they would share a mistake in it. This
// says what it gives beyond the edge, and `all_white` and `blacken` say what it gives inside.
pub proof fn white_squares_are_inside(grid: Pattern, row: Int, column: Int) {
  claim if grid.is_white(row, column) { 0 <= row < grid.width and 0 <= column < grid.width }
}

pub fn Pattern.blacken(edit self, row: Line, column: Line) {
  claim @width == old @width
  claim every r: Int, c: Int {
    @is_white(r, c) == ((old self).is_white(r, c) and not (r == row and c == column))
  }

  @white[row][column] = false
}

// Returns the pattern with left and right swapped.
pub fn Pattern.mirrored(self) -> Pattern {
  claim result.width == @width
  claim every row: Line, column: Line {
    result.is_white(row, column) == @is_white(row, @width - 1 - column)
  }

  var white = [[false; max_width]; max_width]
  for row in 0..@width {
    for column in 0..@width { white[row][column] = @white[row][@width - 1 - column] }
  }

  Pattern { width: @width, white }
}

pub proof fn mirror_undoes_itself(grid: Pattern) { claim grid.mirrored().mirrored() == grid }

// Counts the unbroken runs of white squares, across and down, by their first squares.
pub fn Pattern.word_count(self) -> Size {
  claim result == range_list(0, @width).sum(row => words_starting_in(self, row, @width))

  var words = 0
  for row in 0..@width {
    spec words_above = words
    for column in 0..@width {
      invariant words == words_above + words_starting_in(self, row, column)

      if not @is_white(row, column) { continue }
      if not @is_white(row, column - 1) { words += 1 }
      if not @is_white(row - 1, column) { words += 1 }
    }
  }

  words
}

// A run has just one first square, which is white and comes after a black one or the edge.
pub spec fn words_starting_in(grid: Pattern, row: Int, columns: Int) -> Int {
  range_list(0, columns).sum(column => words_starting_at(grid, row, column))
}

pub spec fn words_starting_at(grid: Pattern, row: Int, column: Int) -> Int {
  if not (0 <= row < grid.width and 0 <= column < grid.width) { return 0 }
  starts_across = grid.is_white(row, column) and not grid.is_white(row, column - 1)
  starts_down = grid.is_white(row, column) and not grid.is_white(row - 1, column)
  Int(starts_across) + Int(starts_down)
}

pub fn Pattern.black_count(self) -> Size {
  claim result == range_list(0, @width).sum(row => black_squares_in(self, row, @width))

  var black = 0
  for row in 0..@width {
    spec black_above = black
    for column in 0..@width {
      invariant black == black_above + black_squares_in(self, row, column)

      if not @is_white(row, column) { black += 1 }
    }
  }

  black
}

pub spec fn black_squares_in(grid: Pattern, row: Int, columns: Int) -> Int {
  range_list(0, columns).count(column => not grid.is_white(row, column))
}

// Counts the across words of exactly this many letters, by their first squares.
pub fn Pattern.across_count(self, length: Width) -> Size {
  claim result == range_list(0, @width).sum(row => across_words_in(self, length, row, @width))

  var words = 0
  for row in 0..@width {
    spec words_above = words
    for column in 0..@width {
      invariant words == words_above + across_words_in(self, length, row, column)

      if @starts_across_word(length, row, column) { words += 1 }
    }
  }

  words
}

fn Pattern.starts_across_word(self, length: Width, row: Line, column: Line) -> Bool {
  claim result == is_across_word(self, length, row, column)

  if @is_white(row, column - 1) or @is_white(row, column + length) { return false }
  for at in column..column + length {
    if not @is_white(row, at) { return false }
  }

  true
}

pub spec fn across_words_in(grid: Pattern, length: Int, row: Int, columns: Int) -> Int {
  range_list(0, columns).count(column => is_across_word(grid, length, row, column))
}

// The squares from `first` on are white for just this length, with black or the edge at each end.
pub spec fn is_across_word(grid: Pattern, length: Int, row: Int, first: Int) -> Bool {
  if not (0 <= row < grid.width and 0 <= first < grid.width and 1 <= length <= max_width) {
    return false
  }

  not grid.is_white(row, first - 1)
    and not grid.is_white(row, first + length)
    and every column in first..first + length { grid.is_white(row, column) }
}
