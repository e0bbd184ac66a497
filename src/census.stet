// Counts the qualifying patterns of one width that meet the options, by their number of words.
import ./definition
import ./measures { word_count }
import ./mirrors
import ./narrowing { Narrowing }
import ./pattern { Pattern, Width }
import ./search
import ./whiteness { shading }

// Maps each word count that occurs to its number of patterns.
pub fn count_by_words(width: Width, narrowing: Narrowing) -> Map<Int, Int> {
  claim every words: Int {
    (result.get(words) else 0)
      == counted_patterns(width, narrowing).keys().count(grid => word_count(grid) == words)
  }

  // A word count that no pattern has is left out.
  claim every _, patterns in result { patterns > 0 }

  // The numbers add up to the number of patterns.
  claim result.values().sum() == counted_patterns(width, narrowing).size

  var counts = Map<Int, Int>()
  grids = counted_patterns(width, narrowing).keys()
  for at, grid in grids {
    invariant every words: Int {
      (counts.get(words) else 0) == grids[..at].count(done => word_count(done) == words)
    }

    invariant counts.values().sum() == at

    counts.increment(word_count(grid))
  }

  counts
}

// Of each pair of mirror images, keeps the one that meets the options, or the whiter if both do. A
// pattern that is its own reflection is kept too.
pub fn counted_patterns(width: Width, narrowing: Narrowing) -> Set<Pattern> {
  // Only qualifying patterns that meet the options are counted.
  claim every grid in result {
    grid.width == width and definition.qualifies(grid) and definition.meets(grid, narrowing)
  }

  // None is missed.
  claim every grid: Pattern {
    if grid.width == width and definition.qualifies(grid) and definition.meets(grid, narrowing) {
      result.has(grid) or result.has(grid.mirrored())
    }
  } by {
    pattern.mirror_undoes_itself(grid)
    mirrors.mirror_meets_the_same_options_except_black_at(grid, narrowing)
    if definition.qualifies(grid) { mirrors.mirror_qualifies_too(grid) }
  }

  // The mirror image that a counted pattern stands for qualifies, and has as many words.
  claim every grid in result {
    definition.qualifies(grid.mirrored()) and word_count(grid.mirrored()) == word_count(grid)
  } by {
    mirrors.mirror_qualifies_too(grid)
    mirrors.mirror_keeps_word_count(grid)
  }

  // None is counted again as its mirror image.
  claim every grid in result {
    if result.has(grid.mirrored()) { grid.mirrored() == grid }
  }

  // The one that's kept is the whiter, unless that's white where a black square was asked for.
  claim every grid in result { definition.is_the_one_to_draw(grid, narrowing) } by {
    whiteness.shadings_never_tie(grid, grid.mirrored())
    whiteness.lesser_shading_is_whiter(grid, grid.mirrored())
  }

  var kept = Set<Pattern>()
  for grid in search.qualifying_patterns(width) {
    // The search finds both of a pair, and this one gives way if its image is whiter. But an image
    // that lacks the black square asked for won't be kept, so giving way to it would lose the pair.
    // No other option needs that care, since the image meets those whenever this pattern does.
    image = grid.mirrored()
    is_preferred = shading(grid) <= shading(image) or narrowing.lacks_black_square(image)
    if is_preferred and narrowing.allows(grid) { kept.add(grid) }
  }

  prove every grid: Pattern {
    kept.has(grid)
      == (grid.width == width
        and definition.qualifies(grid)
        and definition.meets(grid, narrowing)
        and (shading(grid) <= shading(grid.mirrored())
          or narrowing.lacks_black_square(grid.mirrored())))
  }

  kept
}
