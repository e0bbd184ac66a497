import ./model
import ./pattern { Width }
import ./pictures { pattern_of, with_black_squares }
import ./stacking

test "an open grid qualifies from width 3, and an all-black one never does" {
  width = each(1..=9)
  expect qualifies(Pattern.all_white(width)) == (width >= 3)
  expect not qualifies(pattern_of(List.filled(width, "#".repeat(width))))
}

test "a pattern has to look the same after a half turn" {
  expect qualifies(pattern_of(["#...", "....", "....", "...#"]))
  expect not qualifies(pattern_of(["#...", "....", "....", "...."]))
  expect not qualifies(pattern_of(["#..#", "....", "....", "...."]))
}

test "a word of two letters is refused, in either direction" {
  expect not qualifies(pattern_of(["##..", "....", "....", "..##"]))
  expect not qualifies(pattern_of(["#...", "#...", "...#", "...#"]))
}

test "all-black edges are allowed" {
  expect qualifies(pattern_of(["#####", "#...#", "#...#", "#...#", "#####"]))
}

test "white squares that touch only at a corner are sealed off" {
  corners = pattern_of([
    "...###",
    "...###",
    "...###",
    "###...",
    "###...",
    "###...",
  ])

  expect is_symmetric(corners) and has_only_long_words(corners)
  expect not qualifies(corners)
}

test "a pocket in the middle of the widest grid is refused" {
  pockets = pattern_of([
    "...######",
    "...######",
    "...######",
    "###...###",
    "###...###",
    "###...###",
    "######...",
    "######...",
    "######...",
  ])

  expect is_symmetric(pockets) and has_only_long_words(pockets)
  expect not qualifies(pockets)
}

// Two open 3 by 3 blocks are the least that it takes, and they first fit apart at width 6.
test "every grid whose only fault is a pocket is refused" {
  width = each(1..=9)
  pocketed = stacking.long_word_pictures(width).filter(picture => {
    picture.any(row => row.has('.')) and not model.is_connected(picture)
  })

  expect pocketed.is_empty() == (width < 6)
  expect pocketed.first_where(picture => qualifies(pattern_of(picture))) is none
}

test "a path may wind in all four directions" {
  expect is_connected(pattern_of([".....", "####.", "...#.", ".###.", "....."]))
}

test "each rule matches the model" (width: Width, black: List<(Line, Line)>) {
  picture = with_black_squares(width, black)
  grid = pattern_of(picture)
  expect is_symmetric(grid) == model.is_symmetric(picture)
  expect has_only_long_words(grid) == model.word_lengths(picture).all(length => length >= 3)
  expect is_connected(grid) == model.is_connected(picture)
}
