// Decides whether one pattern qualifies.
import ./pattern { Line, Pattern }

pub fn qualifies(grid: Pattern) -> Bool {
  is_symmetric(grid) and has_only_long_words(grid) and is_connected(grid)
}

fn is_symmetric(grid: Pattern) -> Bool {
  last = grid.width - 1
  for row in 0..grid.width {
    for column in 0..grid.width {
      if grid.is_white(row, column) != grid.is_white(last - row, last - column) { return false }
    }
  }

  true
}

fn has_only_long_words(grid: Pattern) -> Bool {
  for row in 0..grid.width {
    for column in 0..grid.width {
      if is_in_short_word(grid, row, column) { return false }
    }
  }

  true
}

// Says whether the square is white, and its word across or down has fewer than three letters.
pub fn is_in_short_word(grid: Pattern, row: Line, column: Line) -> Bool {
  grid.is_white(row, column)
    and not (is_long_word(step => grid.is_white(row, column + step))
      and is_long_word(step => grid.is_white(row + step, column)))
}

// `is_white` describes the squares in line with a white one, by their distance from it.
fn is_long_word(is_white: fn(Int) -> Bool) -> Bool {
  if is_white(-1) { is_white(-2) or is_white(1) } else { is_white(1) and is_white(2) }
}

// The all-black grid has nothing to connect, and doesn't count as connected.
fn is_connected(grid: Pattern) -> Bool {
  (row, column) = first_white(grid) else return false
  var unreached = grid
  flood(edit unreached, row, column)
  first_white(unreached) is none
}

fn first_white(grid: Pattern) -> (Line, Line)? {
  for row in 0..grid.width {
    for column in 0..grid.width {
      if grid.is_white(row, column) { return (row, column) }
    }
  }

  none
}

// Blackens the square, and every white square that connects to it through shared sides.
fn flood(edit grid: Pattern, row: Int, column: Int) {
  if not grid.is_white(row, column) { return }
  grid.blacken(row, column)
  flood(edit grid, row - 1, column)
  flood(edit grid, row + 1, column)
  flood(edit grid, row, column - 1)
  flood(edit grid, row, column + 1)
}
