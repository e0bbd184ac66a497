import ./model
import ./pictures { pattern_of, with_black_squares }

test "everything beyond the edge is black" {
  open = Pattern.all_white(3)
  expect open.is_white(each(0..3), each(0..3))
  outside = each(-1, 3, 9)
  expect not open.is_white(outside, 0) and not open.is_white(0, outside)
}

test "a mirror swaps left and right" {
  expect pattern_of(["##.", "#..", "..."]).mirrored() == pattern_of([".##", "..#", "..."])
}

test "words are counted across and down" {
  expect Pattern.all_white(9).word_count() == 18
  expect pattern_of(["###", "###", "###"]).word_count() == 0
  expect pattern_of(["...", ".#.", "..."]).word_count() == 8
  expect pattern_of(["####", "....", "....", "...."]).word_count() == 7
}

test "mirrors and word counts match the model" (width: Width, black: List<(Line, Line)>) {
  picture = with_black_squares(width, black)
  drawn = pattern_of(picture)
  expect drawn.mirrored() == pattern_of(model.mirrored(picture))
  expect drawn.word_count() == model.word_lengths(picture).size
  expect drawn.mirrored().word_count() == drawn.word_count()
}

test "black squares are counted up to the edge, and no further" (
  width: Width,
  black: List<(Line, Line)>,
) {
  picture = with_black_squares(width, black)
  expect pattern_of(picture).black_count() == model.black_squares(picture)
}

test "across words of each length match the model" (width: Width, black: List<(Line, Line)>) {
  picture = with_black_squares(width, black)
  for length in 1..=max_width {
    expect pattern_of(picture).across_count(length)
      == model.across_lengths(picture).count(each => each == length)
  }
}
