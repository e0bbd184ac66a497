import ./model
import ./pattern { Width }
import ./pictures { pattern_of, with_black_squares }

test "words are counted across and down" {
  expect word_count(Pattern.all_white(9)) == 18
  expect word_count(pattern_of(["###", "###", "###"])) == 0
  expect word_count(pattern_of(["...", ".#.", "..."])) == 8
  expect word_count(pattern_of(["####", "....", "....", "...."])) == 7
}

test "mirrors and word counts match the model" (width: Width, black: List<(Line, Line)>) {
  picture = with_black_squares(width, black)
  drawn = pattern_of(picture)
  expect drawn.mirrored() == pattern_of(model.mirrored(picture))
  expect word_count(drawn) == model.word_lengths(picture).size
  expect word_count(drawn.mirrored()) == word_count(drawn)
}

test "black squares are counted up to the edge, and no further" (
  width: Width,
  black: List<(Line, Line)>,
) {
  picture = with_black_squares(width, black)
  expect black_count(pattern_of(picture)) == model.black_squares(picture)
}

test "across words of each length match the model" (width: Width, black: List<(Line, Line)>) {
  picture = with_black_squares(width, black)
  for length in 1..=max_width {
    expect across_count(pattern_of(picture), length)
      == model.across_lengths(picture).count(each => each == length)
  }
}
