// Decides whether one pattern qualifies.
import ./definition
import ./pattern { Line, Pattern, max_width }

pub fn qualifies(grid: Pattern) -> Bool {
  claim result == definition.qualifies(grid)

  is_symmetric(grid) and has_only_long_words(grid) and is_connected(grid)
}

fn is_symmetric(grid: Pattern) -> Bool {
  claim result == definition.is_symmetric(grid)

  last = grid.width - 1
  for row in 0..grid.width {
    for column in 0..grid.width {
      if grid.is_white(row, column) != grid.is_white(last - row, last - column) { return false }
    }
  }

  true
}

fn has_only_long_words(grid: Pattern) -> Bool {
  claim result == definition.has_only_long_words(grid)

  for row in 0..grid.width {
    for column in 0..grid.width {
      if is_in_short_word(grid, row, column) { return false }
    }
  }

  true
}

// Says whether the square is white, and its word across or down has fewer than three letters.
pub fn is_in_short_word(grid: Pattern, row: Line, column: Line) -> Bool {
  claim result
    == (grid.is_white(row, column) and not definition.is_in_long_words(grid, row, column))

  grid.is_white(row, column)
    and not (is_long_word(step => grid.is_white(row, column + step))
      and is_long_word(step => grid.is_white(row + step, column)))
}

// `is_white` describes the squares in line with a white one, by their distance from it.
fn is_long_word(is_white: fn(Int) -> Bool) -> Bool {
  if is_white(-1) { is_white(-2) or is_white(1) } else { is_white(1) and is_white(2) }
}

// The all-black grid has nothing to connect, and doesn't count as connected.
fn is_connected(grid: Pattern) -> Bool {
  claim result == definition.is_connected(grid)

  (row, column) = first_white(grid) else return false
  var unreached = grid
  flood(edit unreached, row, column)

  // Whatever the flood left is sealed off from what it reached.
  prove definition.is_sealed(grid, unreached)

  // So if it left anything, that's a pocket.
  prove if definition.has_white(unreached) { definition.is_pocket(grid, unreached) }
  first_white(unreached) is none
}

fn first_white(grid: Pattern) -> (Line, Line)? {
  claim (result is not none) == definition.has_white(grid)
  claim if result is some((row, column)) { grid.is_white(row, column) }

  for row in 0..grid.width {
    for column in 0..grid.width {
      if grid.is_white(row, column) { return (row, column) }
    }
  }

  none
}

// Blackens the square, and every white square that connects to it through shared sides.
fn flood(edit grid: Pattern, row: Int, column: Int) {
  decreases white_squares(grid)
  claim white_squares(grid) <= white_squares(old grid)
  claim grid.width == old grid.width and not grid.is_white(row, column)
  claim every r: Int, c: Int {
    if grid.is_white(r, c) { (old grid).is_white(r, c) }
  }

  // It doesn't stop short.
  claim every r: Line, c: Line {
    if was_flooded(old grid, grid, r, c) {
      not (grid.is_white(r - 1, c)
        or grid.is_white(r + 1, c)
        or grid.is_white(r, c - 1)
        or grid.is_white(r, c + 1))
    }
  }

  // It never leaks into or out of a sealed region.
  claim every region: Pattern, r: Line, c: Line {
    if definition.is_sealed(old grid, region) and was_flooded(old grid, grid, r, c) {
      (old grid).is_white(row, column) and region.is_white(r, c) == region.is_white(row, column)
    }
  }

  if not grid.is_white(row, column) { return }
  grid.blacken(row, column)
  proof one_fewer_white_square(old grid, grid, row, column)
  flood(edit grid, row - 1, column)
  flood(edit grid, row + 1, column)
  flood(edit grid, row, column - 1)
  flood(edit grid, row, column + 1)
}

spec fn was_flooded(before: Pattern, after: Pattern, row: Line, column: Line) -> Bool {
  before.is_white(row, column) and not after.is_white(row, column)
}

spec fn white_squares(grid: Pattern) -> Int {
  range_list(0, max_width * max_width).count(at => is_white_at(grid, at))
}

// Numbers the squares of the widest grid in reading order.
spec fn is_white_at(grid: Pattern, at: Int) -> Bool {
  grid.is_white(at / max_width, at % max_width)
}

proof fn one_fewer_white_square(before: Pattern, after: Pattern, row: Line, column: Line) {
  require before.is_white(row, column)
  require every r: Int, c: Int {
    after.is_white(r, c) == (before.is_white(r, c) and not (r == row and c == column))
  }

  claim white_squares(after) == white_squares(before) - 1

  count_differs_at(
    range_list(0, max_width * max_width),
    row * max_width + column,
    at => is_white_at(before, at),
    at => is_white_at(after, at),
  )
}
