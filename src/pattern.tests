import ./pictures { pattern_of }

test "everything beyond the edge is black" {
  open = Pattern.all_white(3)
  expect open.is_white(each(0..3), each(0..3))
  outside = each(-1, 3, 9)
  expect not open.is_white(outside, 0) and not open.is_white(0, outside)
}

test "a mirror swaps left and right" {
  expect pattern_of(["##.", "#..", "..."]).mirrored() == pattern_of([".##", "..#", "..."])
}
