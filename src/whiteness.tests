import ./model
import ./pattern { Width }
import ./pictures { pattern_of, with_black_squares }

test "the whiter pattern has the lesser shading" (
  width: Width,
  a: List<(Line, Line)>,
  b: List<(Line, Line)>,
) {
  (picture, other) = (with_black_squares(width, a), with_black_squares(width, b))
  expect (shading(pattern_of(picture)) < shading(pattern_of(other)))
    == model.is_whiter(picture, other)
}
