// Finds the qualifying patterns by backtracking.
//
// A draft starts all white. Its squares are decided in reading order as far as the center, each
// together with its partner under a half turn. Later choices can only blacken squares, so once a
// decided square is in a short word, no completion of that draft can qualify.
import ./definition
import ./pattern { Line, Pattern, Width, max_width }
import ./rules

// Mirror images are still separate here.
pub fn qualifying_patterns(width: Width) -> Set<Pattern> {
  claim every grid: Pattern {
    result.has(grid) == (grid.width == width and definition.qualifies(grid))
  }

  var found = Set<Pattern>()
  complete(Pattern.all_white(width), 0, 0, edit found)
  found
}

// Adds the qualifying completions of a draft, whose next square to decide is at (row, column).
fn complete(draft: Pattern, row: Line, column: Line, edit found: Set<Pattern>) {
  proved require column < draft.width and is_in_first_half(draft.width, row, column)
  decreases (max_width - row) * max_width - column
  claim every grid in old found { found.has(grid) }
  claim every grid in found {
    (old found).has(grid) or (grid.width == draft.width and definition.qualifies(grid))
  }

  claim every grid: Pattern {
    if leads_to(draft, row, column, grid) { found.has(grid) }
  }

  for at, choice in [draft, with_black_pair(draft, row, column)] {
    invariant every grid: Pattern {
      if leads_to(draft, row, column, grid) and choice_for(grid, row, column) < at {
        found.has(grid)
      }
    }

    prove every grid: Pattern {
      if leads_to(draft, row, column, grid) and choice_for(grid, row, column) == at {
        leads_to(choice, row, column + 1, grid)
      }
    } by {
      right_choice_leads_on(draft, choice, row, column, grid)
    }

    if is_dead_end(choice, row, column) { continue }
    (next_row, next_column) = if column + 1 < draft.width {
      (row, column + 1)
    } else {
      (row + 1, 0)
    }

    if is_in_first_half(draft.width, next_row, next_column) {
      prove every grid: Pattern {
        if leads_to(choice, row, column + 1, grid) { leads_to(choice, next_row, next_column, grid) }
      }

      complete(choice, next_row, next_column, edit found)
    } else {
      prove every grid: Pattern {
        if leads_to(choice, row, column + 1, grid) { grid == choice }
      } by {
        finished_draft_is_the_grid(choice, row, column + 1, grid)
      }

      if rules.qualifies(choice) { found.add(choice) }
    }
  }
}

// Blackens a square and its partner.
fn with_black_pair(draft: Pattern, row: Line, column: Line) -> Pattern {
  require row < draft.width, column < draft.width

  var blackened = draft
  blackened.blacken(row, column)
  blackened.blacken(draft.width - 1 - row, draft.width - 1 - column)
  blackened
}

// The center square of an odd width is its own partner, and belongs to the first half.
fn is_in_first_half(width: Width, row: Int, column: Int) -> Bool {
  last = width - 1
  row < last - row or (row == last - row and column <= last - column)
}

// Looks at the square that was just decided, and at the words that it may have ended. This only
// saves time, as a finished draft still has to pass all the rules.
fn is_dead_end(draft: Pattern, row: Line, column: Line) -> Bool {
  claim every grid: Pattern {
    if result { not leads_to(draft, row, column + 1, grid) }
  }

  rules.is_in_short_word(draft, row, column)
    or (column > 0 and rules.is_in_short_word(draft, row, column - 1))
    or (row > 0 and rules.is_in_short_word(draft, row - 1, column))
}

// The grid qualifies, and the draft agrees with it on the squares before (row, column) and on their
// partners. The draft's other squares are still white.
spec fn leads_to(draft: Pattern, row: Int, column: Int, grid: Pattern) -> Bool {
  last = grid.width - 1
  definition.qualifies(grid) and draft.width == grid.width and every r: Line, c: Line {
    if r <= last and c <= last {
      is_decided = is_before(r, c, row, column) or is_before(last - r, last - c, row, column)
      draft.is_white(r, c) == (grid.is_white(r, c) or not is_decided)
    }
  }
}

spec fn is_before(r: Int, c: Int, row: Int, column: Int) -> Bool {
  r < row or (r == row and c < column)
}

// The search tries white first, and then black.
spec fn choice_for(grid: Pattern, row: Line, column: Line) -> Int {
  if grid.is_white(row, column) { 0 } else { 1 }
}

proof fn right_choice_leads_on(
  draft: Pattern,
  choice: Pattern,
  row: Line,
  column: Line,
  grid: Pattern,
) {
  require row < draft.width, column < draft.width, leads_to(draft, row, column, grid)
  require choice
    == if grid.is_white(row, column) { draft } else { with_black_pair(draft, row, column) }
  claim leads_to(choice, row, column + 1, grid)
}

proof fn finished_draft_is_the_grid(draft: Pattern, row: Line, column: Int, grid: Pattern) {
  require leads_to(draft, row, column, grid)
  require every r: Line, c: Line {
    if c < draft.width and is_in_first_half(draft.width, r, c) { is_before(r, c, row, column) }
  }

  claim grid == draft
}
