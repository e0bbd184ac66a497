import ./pictures { Picture, pattern_of }

test "a range of word counts includes both its ends" {
  ten_words = Pattern.all_white(5)
  (low, high, is_allowed) = each((10, 10, true), (10, 12, true), (0, 9, false), (11, 12, false))
  expect Narrowing { words: Range { low, high } }.allows(ten_words) == is_allowed
}

test "the black squares in all-black edges count toward the most allowed" {
  bordered = pattern_of(["#####", "#...#", "#...#", "#...#", "#####"])
  expect Narrowing { max_black: 16 }.allows(bordered)
  expect not Narrowing { max_black: 15 }.allows(bordered)
}

test "a full-size pattern has a white square on each edge" {
  full_size = Narrowing { full_size: true }
  expect full_size.allows(pattern_of(["#.#", "...", "#.#"]))
  one_black_edge: Picture =
    each(["###", "...", "..."], ["...", "...", "###"], ["#..", "#..", "#.."], ["..#", "..#", "..#"])

  expect not full_size.allows(pattern_of(one_black_edge))
}

test "each length takes an across word of its own, of exactly that length" {
  // The across words have 3, 5, 5, 5 and 3 letters, and the down words 4, 4, 5, 4 and 4.
  grid = pattern_of(["...##", ".....", ".....", ".....", "##..."])
  (text, is_allowed) =
    each(("3", true), ("5,3,5,3,5", true), ("3,3,3", false), ("4", false), ("5,6", false))

  lengths = Lengths.read(text) else panic("the lengths are well formed")
  expect Narrowing { across: lengths }.allows(grid) == is_allowed
}

test "a square's row is counted from 1 at the top, and its column from 1 at the left" {
  grid = pattern_of(["..#.", "....", "....", "...."])
  square = Square { row: each(1..=4), column: each(1..=4) }
  expect Narrowing { black_at: square }.allows(grid) == (square == Square { row: 1, column: 3 })
}
