// A square grid of black and white squares.

pub const max_width = 9

pub type Width = Int where 1 <= it <= max_width

// A row or a column, counted from 0 at the top left.
pub type Line = Int where 0 <= it < max_width

// A narrower pattern uses the top left of `white`, and leaves the rest false. So two patterns are
// equal just when they look the same.
pub type Pattern { pub readonly width: Width, white: [[Bool; max_width]; max_width] }

pub fn Pattern.all_white(width: Width) -> Pattern {
  var white = [[false; max_width]; max_width]
  for row in 0..width {
    for column in 0..width { white[row][column] = true }
  }

  Pattern { width, white }
}

// Everything beyond the edge counts as black, since it ends a word just as a black square does.
pub fn Pattern.is_white(self, row: Int, column: Int) -> Bool {
  0 <= row < @width and 0 <= column < @width and @white[row][column]
}

pub fn Pattern.blacken(edit self, row: Line, column: Line) { @white[row][column] = false }

// Returns the pattern with left and right swapped.
pub fn Pattern.mirrored(self) -> Pattern {
  var white = [[false; max_width]; max_width]
  for row in 0..@width {
    for column in 0..@width { white[row][column] = @white[row][@width - 1 - column] }
  }

  Pattern { width: @width, white }
}

// Counts the unbroken runs of white squares, across and down, by their first squares.
pub fn Pattern.word_count(self) -> Size {
  var words = 0
  for row in 0..@width {
    for column in 0..@width {
      if not @is_white(row, column) { continue }
      if not @is_white(row, column - 1) { words += 1 }
      if not @is_white(row - 1, column) { words += 1 }
    }
  }

  words
}
