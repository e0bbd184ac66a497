import ./model
import ./pictures { pattern_of }
import ./stacking

test "the search finds just what trying every symmetric grid finds" {
  width = each(1..=5)
  expected = model.qualifying_pictures(width).map(picture => pattern_of(picture))
  expect qualifying_patterns(width) == Set.of(expected)
}

test "the search finds just what stacking rows finds" {
  width = each(1..=9)
  expected = stacking.qualifying_pictures(width).map(picture => pattern_of(picture))
  found = qualifying_patterns(width)
  expect found.size == expected.size
  expect expected.first_where(grid => not found.has(grid)) is none
}

fn has_black_edge(grid: Pattern) -> Bool {
  lines = List.filled_by(grid.width, line => line)
  not lines.any(column => grid.is_white(0, column)) or not lines.any(row => grid.is_white(row, 0))
}

// The known counts keep mirror images apart, and leave out grids that have an all-black edge.
// They were written down from memory, but the test above finds the same grids by another method.
test "the counts match the known numbers of American-style grids" {
  (width, known) = each((3, 1), (4, 3), (5, 12), (6, 48), (7, 312), (8, 2190), (9, 31187))
  expect qualifying_patterns(width).count(grid => not has_black_edge(grid)) == known
}
