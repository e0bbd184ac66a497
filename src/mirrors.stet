// Why a pattern and its mirror image can count as one. None of this is built into the program.
import ./definition
import ./pattern { Line, Pattern, Width, words_starting_in }

// So the table doesn't depend on which of the two is kept.
pub proof fn mirror_keeps_word_count(grid: Pattern) {
  claim grid.mirrored().word_count() == grid.word_count()

  image = grid.mirrored()
  prove every row in 0..grid.width {
    words_starting_in(image, row, grid.width) == words_starting_in(grid, row, grid.width)
  } by {
    row_has_same_words_from_either_end(grid, image, row, grid.width)
  }
}

// Cuts a row in two, and counts the words on the right of the cut in the image, and those on its
// left in the grid. That finds each word once, except that one which spans the cut is found twice.
proof fn row_has_same_words_from_either_end(grid: Pattern, image: Pattern, row: Line, right: Int) {
  require image == grid.mirrored(), row < grid.width, 0 <= right <= grid.width
  decreases right

  spec left = grid.width - right
  spec spans_cut = grid.is_white(row, left - 1) and grid.is_white(row, left)
  claim words_starting_in(image, row, right) + words_starting_in(grid, row, left)
    == words_starting_in(grid, row, grid.width) + Int(spans_cut)

  if right > 0 {
    row_has_same_words_from_either_end(grid, image, row, right - 1)
  }
}

// So either of the two stands for both.
pub proof fn mirror_qualifies_too(grid: Pattern) {
  require definition.qualifies(grid)
  claim definition.qualifies(grid.mirrored())

  prove every region: Pattern { not definition.is_pocket(grid.mirrored(), region) } by {
    pocket_has_a_mirror_image(grid, region)
  }
}

proof fn pocket_has_a_mirror_image(grid: Pattern, region: Pattern) {
  claim if definition.is_pocket(grid.mirrored(), region) {
    definition.is_pocket(grid, reflected(region, grid.width))
  }
}

// A region may have any width, so it's reflected about the grid's middle, and not its own.
fn reflected(region: Pattern, width: Width) -> Pattern {
  claim is_reflected_before(result, region, width, width, 0)

  var image = Pattern.all_white(width)
  for row in 0..width {
    for column in 0..width {
      invariant is_reflected_before(image, region, width, row, column)

      if not region.is_white(row, width - 1 - column) { image.blacken(row, column) }
    }
  }

  image
}

// The image is finished on the squares before (row, column), and still white on the rest.
spec fn is_reflected_before(
  image: Pattern,
  region: Pattern,
  width: Width,
  row: Int,
  column: Int,
) -> Bool {
  every r: Line, c: Line {
    if r < width and c < width {
      is_done = r < row or (r == row and c < column)
      image.is_white(r, c) == (region.is_white(r, width - 1 - c) or not is_done)
    }
  }
}

// Swapping top and bottom gives the same image as swapping left and right.
pub proof fn mirror_also_swaps_top_and_bottom(grid: Pattern) {
  require definition.is_symmetric(grid)
  claim every row: Line, column: Line {
    grid.mirrored().is_white(row, column) == grid.is_white(grid.width - 1 - row, column)
  }
}
