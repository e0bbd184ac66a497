// Defines a qualifying pattern and a word, as SPEC.md does, and then what it takes to meet the
// narrowing options and where a pattern goes in the list. The claims are stated in these terms, and
// none of this is built into the program. Keep it apart from the code that it checks, however alike
// they look, so that one slip can't change both.
import ./arguments { Lengths, Square }
import ./measures { across_count, black_count, word_count }
import ./narrowing { Narrowing }
import ./pattern { Line, Pattern, max_width }

pub spec fn qualifies(grid: Pattern) -> Bool {
  is_symmetric(grid) and has_only_long_words(grid) and is_connected(grid)
}

pub spec fn is_symmetric(grid: Pattern) -> Bool {
  every row: Line, column: Line {
    grid.is_white(row, column) == grid.is_white(grid.width - 1 - row, grid.width - 1 - column)
  }
}

pub spec fn has_only_long_words(grid: Pattern) -> Bool {
  every row: Line, column: Line {
    if grid.is_white(row, column) { is_in_long_words(grid, row, column) }
  }
}

// The square is one of three white ones in a line across, and of three in a line down.
pub spec fn is_in_long_words(grid: Pattern, row: Line, column: Line) -> Bool {
  across = any first in column - 2..=column {
    grid.is_white(row, first) and grid.is_white(row, first + 1) and grid.is_white(row, first + 2)
  }

  down = any first in row - 2..=row {
    grid.is_white(first, column)
      and grid.is_white(first + 1, column)
      and grid.is_white(first + 2, column)
  }

  across and down
}

pub spec fn is_connected(grid: Pattern) -> Bool {
  has_white(grid) and every region: Pattern { not is_pocket(grid, region) }
}

pub spec fn has_white(grid: Pattern) -> Bool {
  any row: Line, column: Line { grid.is_white(row, column) }
}

// A region is any set of squares, given as the white squares of a second pattern. It's a pocket if
// it's sealed off, and the grid has white squares both inside it and outside it.
pub spec fn is_pocket(grid: Pattern, region: Pattern) -> Bool {
  is_sealed(grid, region)
    and (any row: Line, column: Line {
      grid.is_white(row, column) and region.is_white(row, column)
    })
    and (any row: Line, column: Line {
      grid.is_white(row, column) and not region.is_white(row, column)
    })
}

// Two white squares that share a side are both inside the region, or both outside it.
pub spec fn is_sealed(grid: Pattern, region: Pattern) -> Bool {
  every row: Line, column: Line {
    if grid.is_white(row, column) {
      is_inside = region.is_white(row, column)
      (not grid.is_white(row, column + 1) or region.is_white(row, column + 1) == is_inside)
        and (not grid.is_white(row + 1, column) or region.is_white(row + 1, column) == is_inside)
    }
  }
}

// A word is an unbroken run of white squares. It has just one first square, which is white and
// comes after a black one or the edge, so words are counted by their first squares.
pub spec fn words_starting_at(grid: Pattern, row: Int, column: Int) -> Int {
  if not (0 <= row < grid.width and 0 <= column < grid.width) { return 0 }
  starts_across = grid.is_white(row, column) and not grid.is_white(row, column - 1)
  starts_down = grid.is_white(row, column) and not grid.is_white(row - 1, column)
  Int(starts_across) + Int(starts_down)
}

// The squares from `first` on are white for just this length, with black or the edge at each end.
pub spec fn is_across_word(grid: Pattern, length: Int, row: Int, first: Int) -> Bool {
  if not (0 <= row < grid.width and 0 <= first < grid.width and 1 <= length <= max_width) {
    return false
  }

  not grid.is_white(row, first - 1)
    and not grid.is_white(row, first + length)
    and every column in first..first + length { grid.is_white(row, column) }
}

// The next three each count within one row, and look only at its first `columns` squares. With the
// grid's width, that's the whole row, and measures.stet claims that `word_count`, `across_count`
// and `black_count` are the sums of those rows. The proofs need part of a row too, since they go
// along it a square at a time: the loops in measures.stet say what they've counted so far, and the
// lemmas in mirrors.stet cut a row in two.
pub spec fn words_starting_in(grid: Pattern, row: Int, columns: Int) -> Int {
  range_list(0, columns).sum(column => words_starting_at(grid, row, column))
}

pub spec fn across_words_in(grid: Pattern, length: Int, row: Int, columns: Int) -> Int {
  range_list(0, columns).count(column => is_across_word(grid, length, row, column))
}

pub spec fn black_squares_in(grid: Pattern, row: Int, columns: Int) -> Int {
  range_list(0, columns).count(column => not grid.is_white(row, column))
}

pub spec fn meets(grid: Pattern, narrowing: Narrowing) -> Bool {
  (narrowing.words is not some(range) or range.low <= word_count(grid) <= range.high)
    and (narrowing.max_black is not some(most) or black_count(grid) <= most)
    and (not narrowing.full_size or is_full_size(grid))
    and (narrowing.across is not some(lengths) or has_across_words(grid, lengths))
    and (narrowing.black_at is not some(square) or is_black_at(grid, square))
}

// A Square is counted from 1, and a pattern's lines from 0.
pub spec fn is_black_at(grid: Pattern, square: Square) -> Bool {
  not grid.is_white(square.row - 1, square.column - 1)
}

// A length that was given twice takes two words.
pub spec fn has_across_words(grid: Pattern, lengths: Lengths) -> Bool {
  every length, times in lengths.times { across_count(grid, length) >= times }
}

// None of the four edges is all black.
pub spec fn is_full_size(grid: Pattern) -> Bool {
  (any column: Line { grid.is_white(0, column) })
    and (any column: Line { grid.is_white(grid.width - 1, column) })
    and (any row: Line { grid.is_white(row, 0) })
    and (any row: Line { grid.is_white(row, grid.width - 1) })
}

// At the first square where the two differ, in reading order, `grid` is white.
pub spec fn is_whiter(grid: Pattern, other: Pattern) -> Bool {
  any row: Line, column: Line {
    grid.is_white(row, column) and not other.is_white(row, column) and every r: Line, c: Line {
      if r < row or (r == row and c < column) { grid.is_white(r, c) == other.is_white(r, c) }
    }
  }
}

// A pattern gives way to a whiter mirror image, unless that lacks the black square asked for.
pub spec fn is_the_one_to_draw(grid: Pattern, narrowing: Narrowing) -> Bool {
  grid.mirrored() == grid
    or is_whiter(grid, grid.mirrored())
    or (narrowing.black_at is some(square) and not is_black_at(grid.mirrored(), square))
}

pub spec fn is_listed_before(grid: Pattern, other: Pattern) -> Bool {
  if black_count(grid) != black_count(other) { return black_count(grid) < black_count(other) }
  if word_count(grid) != word_count(other) { return word_count(grid) < word_count(other) }
  is_whiter(grid, other)
}
