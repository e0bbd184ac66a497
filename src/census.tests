import ./arguments { Square }
import ./model
import ./pictures { Picture, pattern_of }

fn times_counted(pictures: [Picture]) -> Int {
  counted = counted_patterns(pictures[0].size, Narrowing {})
  pictures.count(picture => counted.has(pattern_of(picture)))
}

test "a pattern and its mirror image count once together" {
  expect times_counted([["#...", "....", "....", "...#"], ["...#", "....", "....", "#..."]]) == 1
}

test "the whiter of two mirror images is the one that's kept" {
  expect times_counted([["...#", "....", "....", "#..."]]) == 1

  // These first differ in the second row.
  expect times_counted([["#....#", ".....#", "......", "......", "#.....", "#....#"]]) == 1
}

test "if only one of two mirror images has the black square, that one is kept" {
  (whiter, other): (Picture, Picture) =
    (["...#", "....", "....", "#..."], ["#...", "....", "....", "...#"])

  (column, kept, left_out) = each((1, other, whiter), (4, whiter, other))
  counted = counted_patterns(4, Narrowing { black_at: Square { row: 1, column } })
  expect counted.has(pattern_of(kept))
  expect not counted.has(pattern_of(left_out))
}

test "if both mirror images have the black square, only the whiter is kept" {
  whiter: Picture = ["#....#", ".....#", "......", "......", "#.....", "#....#"]
  counted = counted_patterns(6, Narrowing { black_at: Square { row: 1, column: each(1, 6) } })
  expect counted.has(pattern_of(whiter))
  expect not counted.has(pattern_of(model.mirrored(whiter)))
}

test "a pattern that is its own reflection counts once" {
  expect times_counted([["#...#", ".....", ".....", ".....", "#...#"]]) == 1
}

test "a quarter turn or a diagonal flip can make a different pattern" {
  wide: Picture = ["#####", ".....", ".....", ".....", "#####"]
  expect times_counted([wide, model.flipped_diagonally(wide)]) == 2
}

test "no word fits in a grid narrower than three" {
  expect count_by_words(each(1, 2), Narrowing {}).is_empty()
}

test "the counts match the model" {
  width = each(1..=5)
  var expected = Map<Int, Int>()
  for picture in model.qualifying_pictures(width) {
    if picture <= model.mirrored(picture) { expected.increment(model.word_lengths(picture).size) }
  }

  expect count_by_words(width, Narrowing {}) == expected
}
