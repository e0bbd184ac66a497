// Why a pattern and its mirror image can count as one. None of this is built into the program.
import ./definition { across_words_in, black_squares_in, is_across_word, words_starting_in }
import ./measures { WordLength, across_count, black_count, word_count }
import ./narrowing { Narrowing }
import ./pattern { Line, Pattern, Width }

// A pattern and its mirror image have as many words, so the table doesn't depend on which is kept.
pub proof fn mirror_keeps_word_count(grid: Pattern) {
  claim word_count(grid.mirrored()) == word_count(grid)

  image = grid.mirrored()
  prove every row in 0..grid.width {
    words_starting_in(image, row, grid.width) == words_starting_in(grid, row, grid.width)
  } by {
    row_has_same_words_from_either_end(grid, image, row, grid.width)
  }
}

// Cuts a row in two, and counts the words on the right of the cut in the image, and those on its
// left in the grid. That finds each word once, except that one which spans the cut is found twice.
proof fn row_has_same_words_from_either_end(grid: Pattern, image: Pattern, row: Line, right: Int) {
  require image == grid.mirrored(), row < grid.width, 0 <= right <= grid.width
  decreases right

  spec left = grid.width - right
  spec spans_cut = grid.is_white(row, left - 1) and grid.is_white(row, left)
  claim words_starting_in(image, row, right) + words_starting_in(grid, row, left)
    == words_starting_in(grid, row, grid.width) + Int(spans_cut)

  if right > 0 {
    row_has_same_words_from_either_end(grid, image, row, right - 1)
  }
}

// The mirror image of a qualifying pattern qualifies too, so either of the two can stand for both.
pub proof fn mirror_qualifies_too(grid: Pattern) {
  require definition.qualifies(grid)
  claim definition.qualifies(grid.mirrored())

  prove every region: Pattern { not definition.is_pocket(grid.mirrored(), region) } by {
    pocket_has_a_mirror_image(grid, region)
  }
}

proof fn pocket_has_a_mirror_image(grid: Pattern, region: Pattern) {
  claim if definition.is_pocket(grid.mirrored(), region) {
    definition.is_pocket(grid, reflected(region, grid.width))
  }
}

// A region may have any width, so it's reflected about the grid's middle, and not its own.
fn reflected(region: Pattern, width: Width) -> Pattern {
  claim is_reflected_before(result, region, width, width, 0)

  var image = Pattern.all_white(width)
  for row in 0..width {
    for column in 0..width {
      invariant is_reflected_before(image, region, width, row, column)

      if not region.is_white(row, width - 1 - column) { image.blacken(row, column) }
    }
  }

  image
}

// The image is finished on the squares before (row, column), and still white on the rest.
spec fn is_reflected_before(
  image: Pattern,
  region: Pattern,
  width: Width,
  row: Int,
  column: Int,
) -> Bool {
  every r: Line, c: Line {
    if r < width and c < width {
      is_done = r < row or (r == row and c < column)
      image.is_white(r, c) == (region.is_white(r, width - 1 - c) or not is_done)
    }
  }
}

// Swapping top and bottom gives the same image as swapping left and right.
pub proof fn mirror_also_swaps_top_and_bottom(grid: Pattern) {
  require definition.is_symmetric(grid)
  claim every row: Line, column: Line {
    grid.mirrored().is_white(row, column) == grid.is_white(grid.width - 1 - row, column)
  }
}

// Only `--black-at` can be met by a pattern and not by its mirror image. Each of the other options
// depends on something that a mirror leaves as it was.
pub proof fn mirror_meets_the_same_options_except_black_at(grid: Pattern, narrowing: Narrowing) {
  spec others = Narrowing { ..narrowing, black_at: none }
  claim definition.meets(grid.mirrored(), others) == definition.meets(grid, others)

  mirror_keeps_word_count(grid)
  mirror_keeps_black_count(grid)
  mirror_keeps_full_size(grid)
  mirror_keeps_full_size(grid.mirrored())  // This gives the other direction.
  prove every length: WordLength {
    across_count(grid.mirrored(), length) == across_count(grid, length)
  } by {
    mirror_keeps_across_count(grid, length)
  }
}

proof fn mirror_keeps_full_size(grid: Pattern) {
  claim if definition.is_full_size(grid) { definition.is_full_size(grid.mirrored()) }
}

proof fn mirror_keeps_black_count(grid: Pattern) {
  claim black_count(grid.mirrored()) == black_count(grid)

  image = grid.mirrored()
  prove every row in 0..grid.width {
    black_squares_in(image, row, grid.width) == black_squares_in(grid, row, grid.width)
  } by {
    row_has_same_black_from_either_end(grid, image, row, grid.width)
  }
}

proof fn row_has_same_black_from_either_end(grid: Pattern, image: Pattern, row: Line, right: Int) {
  require image == grid.mirrored(), row < grid.width, 0 <= right <= grid.width
  decreases right
  claim black_squares_in(image, row, right) + black_squares_in(grid, row, grid.width - right)
    == black_squares_in(grid, row, grid.width)

  if right > 0 {
    row_has_same_black_from_either_end(grid, image, row, right - 1)
  }
}

proof fn mirror_keeps_across_count(grid: Pattern, length: WordLength) {
  claim across_count(grid.mirrored(), length) == across_count(grid, length)

  image = grid.mirrored()
  prove every row in 0..grid.width {
    across_words_in(image, length, row, grid.width)
      == across_words_in(grid, length, row, grid.width)
  } by {
    row_has_same_across_from_either_end(grid, image, length, row, grid.width)
  }
}

// The image's words that start before `right` are the grid's words that end in its last `right`
// squares, and the rest of the grid's words start before `left`.
proof fn row_has_same_across_from_either_end(
  grid: Pattern,
  image: Pattern,
  length: WordLength,
  row: Line,
  right: Int,
) {
  require image == grid.mirrored(), row < grid.width, 0 <= right <= grid.width
  decreases right

  spec left = grid.width - right - length + 1
  claim across_words_in(image, length, row, right) + across_words_in(grid, length, row, left)
    == across_words_in(grid, length, row, grid.width)

  if right > 0 {
    row_has_same_across_from_either_end(grid, image, length, row, right - 1)
    across_word_has_a_mirror_image(grid, length, row, right - 1)
  } else {
    prove every first in left..grid.width { not is_across_word(grid, length, row, first) }
  }
}

proof fn across_word_has_a_mirror_image(grid: Pattern, length: WordLength, row: Line, first: Line) {
  claim is_across_word(grid.mirrored(), length, row, first)
    == is_across_word(grid, length, row, grid.width - length - first)
}
