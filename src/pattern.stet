// A square grid of black and white squares.

pub const max_width = 9

pub type Width = Int where 1 <= it <= max_width

// A row or a column, counted from 0 at the top left.
pub type Line = Int where 0 <= it < max_width

// A narrower pattern uses the top left of `white`, and leaves the rest false. So two patterns are
// equal just when they look the same.
pub type Pattern { pub readonly width: Width, white: [[Bool; max_width]; max_width] }
  claim every row in 0..max_width {
    every column in 0..max_width {
      if @white[row][column] { row < @width and column < @width }
    }
  }

pub proof fn same_squares_are_equal(a: Pattern, b: Pattern) {
  require a.width == b.width
  require every row: Line, column: Line { a.is_white(row, column) == b.is_white(row, column) }
  claim a == b
}

pub fn Pattern.all_white(width: Width) -> Pattern {
  claim result.width == width
  claim every row in 0..width {
    every column in 0..width { result.is_white(row, column) }
  }

  var white = [[false; max_width]; max_width]
  for row in 0..width {
    for column in 0..width { white[row][column] = true }
  }

  Pattern { width, white }
}

// Everything beyond the edge counts as black, since it ends a word just as a black square does.
pub fn Pattern.is_white(self, row: Int, column: Int) -> Bool {
  0 <= row < @width and 0 <= column < @width and @white[row][column]
}

// The other claims are stated in terms of `is_white`, so they would share a mistake in it. This
// says what it gives beyond the edge, and `all_white` and `blacken` say what it gives inside.
pub proof fn white_squares_are_inside(grid: Pattern, row: Int, column: Int) {
  claim if grid.is_white(row, column) { 0 <= row < grid.width and 0 <= column < grid.width }
}

pub fn Pattern.blacken(edit self, row: Line, column: Line) {
  claim @width == old @width
  claim every r: Int, c: Int {
    @is_white(r, c) == ((old self).is_white(r, c) and not (r == row and c == column))
  }

  @white[row][column] = false
}

// Returns the pattern with left and right swapped.
pub fn Pattern.mirrored(self) -> Pattern {
  claim result.width == @width
  claim every row: Line, column: Line {
    result.is_white(row, column) == @is_white(row, @width - 1 - column)
  }

  var white = [[false; max_width]; max_width]
  for row in 0..@width {
    for column in 0..@width { white[row][column] = @white[row][@width - 1 - column] }
  }

  Pattern { width: @width, white }
}

pub proof fn mirror_undoes_itself(grid: Pattern) { claim grid.mirrored().mirrored() == grid }
