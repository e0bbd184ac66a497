test "word counts are ordered as numbers, whatever order they were found in" {
  rows = in_order(Map.of_pairs([(10, 1), (8, 3), (12, 2), (6, 3)]))
  expect rows.map(row => (row.key, row.value)) == [(6, 3), (8, 3), (10, 1), (12, 2)]
}
