import ./arguments { Square }
import ./expected_output { expected_list }
import ./pictures { pattern_of }

test "an entry has a heading, the rows from the top, and an empty line" {
  expect entry_text(pattern_of(["#...", "....", "....", "..##"]))
    == "8 words, 3 black\n#...\n....\n....\n..##\n\n"
}

test "the list has as many patterns of each word count as the table" {
  width = each(1..=9)
  narrowing = Narrowing { full_size: each(false, true) }
  var listed = Map<Int, Int>()
  for grid in listed_patterns(width, narrowing) { listed.increment(grid.word_count()) }
  expect listed == census.count_by_words(width, narrowing)
}

test "the list for each black square matches the model's" {
  width = each(1..=7)
  narrowing = Narrowing { black_at: Square { row: each(1..=width), column: each(1..=width) } }
  expect "{list_text(width, narrowing, none)}\n" == expected_list(width, narrowing)
}
