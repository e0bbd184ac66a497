import ./model
import ./pictures { Picture, pattern_of }

fn times_counted(pictures: [Picture]) -> Int {
  counted = counted_patterns(pictures[0].size, Narrowing {})
  pictures.count(picture => counted.has(pattern_of(picture)))
}

test "a pattern and its mirror image count once together" {
  expect times_counted([["#...", "....", "....", "...#"], ["...#", "....", "....", "#..."]]) == 1
}

test "the whiter of two mirror images is the one that's kept" {
  expect times_counted([["...#", "....", "....", "#..."]]) == 1

  // These first differ in the second row.
  expect times_counted([["#....#", ".....#", "......", "......", "#.....", "#....#"]]) == 1
}

test "a pattern that is its own reflection counts once" {
  expect times_counted([["#...#", ".....", ".....", ".....", "#...#"]]) == 1
}

test "a quarter turn or a diagonal flip can make a different pattern" {
  wide: Picture = ["#####", ".....", ".....", ".....", "#####"]
  expect times_counted([wide, model.flipped_diagonally(wide)]) == 2
}

test "no word fits in a grid narrower than three" {
  expect count_by_words(each(1, 2), Narrowing {}).is_empty()
}

test "the counts match the model" {
  width = each(1..=5)
  var expected = Map<Int, Int>()
  for picture in model.qualifying_pictures(width) {
    if picture <= model.mirrored(picture) { expected.increment(model.word_lengths(picture).size) }
  }

  expect count_by_words(width, Narrowing {}) == expected
}
