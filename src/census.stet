// Counts the qualifying patterns of one width by their number of words.
import ./pattern { Pattern, Width }
import ./search

// Maps each word count that occurs to its number of patterns.
pub fn count_by_words(width: Width) -> Map<Int, Int> {
  var counts = Map<Int, Int>()
  for grid in counted_patterns(width) { counts.increment(grid.word_count()) }
  counts
}

// Keeps one of each pair of mirror images. A pattern that is its own reflection is kept too.
fn counted_patterns(width: Width) -> Set<Pattern> {
  var kept = Set<Pattern>()
  for grid in search.qualifying_patterns(width) {
    if not kept.has(grid.mirrored()) { kept.add(grid) }
  }

  kept
}
