// Decides whether one pattern meets the narrowing options.
import ./arguments { Range }
import ./definition
import ./pattern { Pattern }

// An option that wasn't given rules nothing out.
pub data Narrowing { words: Range? = none }

pub fn Narrowing.allows(self, grid: Pattern) -> Bool {
  claim result == definition.meets(grid, self)

  if @words is some(range) and not (range.low <= grid.word_count() <= range.high) { return false }
  true
}
