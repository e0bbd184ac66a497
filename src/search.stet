// Finds the qualifying patterns by backtracking.
//
// A draft starts all white. Its squares are decided in reading order as far as the center, each
// together with its partner under a half turn. Later choices can only blacken squares, so once a
// decided square is in a short word, no completion of that draft can qualify.
import ./pattern { Line, Pattern, Width }
import ./rules

// Mirror images are still separate here.
pub fn qualifying_patterns(width: Width) -> Set<Pattern> {
  var found = Set<Pattern>()
  complete(Pattern.all_white(width), 0, 0, edit found)
  found
}

// Adds the qualifying completions of a draft, whose next square to decide is at (row, column).
fn complete(draft: Pattern, row: Line, column: Line, edit found: Set<Pattern>) {
  last = draft.width - 1
  var blackened = draft
  blackened.blacken(row, column)
  blackened.blacken(last - row, last - column)

  for choice in [draft, blackened] {
    if is_dead_end(choice, row, column) { continue }
    (next_row, next_column) = if column < last { (row, column + 1) } else { (row + 1, 0) }
    if is_in_first_half(draft.width, next_row, next_column) {
      complete(choice, next_row, next_column, edit found)
    } else if rules.qualifies(choice) {
      found.add(choice)
    }
  }
}

// The center square of an odd width is its own partner, and belongs to the first half.
fn is_in_first_half(width: Width, row: Int, column: Int) -> Bool {
  last = width - 1
  row < last - row or (row == last - row and column <= last - column)
}

// Looks at the square that was just decided, and at the words that it may have ended. This only
// saves time, as a finished draft still has to pass all the rules.
fn is_dead_end(draft: Pattern, row: Line, column: Line) -> Bool {
  rules.is_in_short_word(draft, row, column)
    or (column > 0 and rules.is_in_short_word(draft, row, column - 1))
    or (row > 0 and rules.is_in_short_word(draft, row - 1, column))
}
