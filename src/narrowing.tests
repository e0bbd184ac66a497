test "a range of word counts includes both its ends" {
  ten_words = Pattern.all_white(5)
  (low, high, is_allowed) = each((10, 10, true), (10, 12, true), (0, 9, false), (11, 12, false))
  expect Narrowing { words: Range { low, high } }.allows(ten_words) == is_allowed
}
