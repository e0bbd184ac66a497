import ./pictures { Picture, pattern_of }

test "a range of word counts includes both its ends" {
  ten_words = Pattern.all_white(5)
  (low, high, is_allowed) = each((10, 10, true), (10, 12, true), (0, 9, false), (11, 12, false))
  expect Narrowing { words: Range { low, high } }.allows(ten_words) == is_allowed
}

test "the black squares in all-black edges count toward the most allowed" {
  bordered = pattern_of(["#####", "#...#", "#...#", "#...#", "#####"])
  expect Narrowing { max_black: 16 }.allows(bordered)
  expect not Narrowing { max_black: 15 }.allows(bordered)
}

test "a full-size pattern has a white square on each edge" {
  full_size = Narrowing { full_size: true }
  expect full_size.allows(pattern_of(["#.#", "...", "#.#"]))
  one_black_edge: Picture =
    each(["###", "...", "..."], ["...", "...", "###"], ["#..", "#..", "#.."], ["..#", "..#", "..#"])

  expect not full_size.allows(pattern_of(one_black_edge))
}
