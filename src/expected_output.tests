// Prints the table and the list that the command should, from the model's pictures. It calls none
// of the program's code, however alike the two look, so that one slip can't change both.
import ./model
import ./narrowing { Narrowing }
import ./pattern { Width }
import ./stacking

// The table that the command should print. Of two mirror images, it counts the one that sorts
// first, if either of them meets the options.
pub fn expected_table(width: Width, narrowing: Narrowing = Narrowing {}) -> Text {
  word_counts = stacking.qualifying_pictures(width)
    .filter(picture => picture <= model.mirrored(picture))
    .filter(picture => [picture, model.mirrored(picture)].any(each => model.meets(each, narrowing)))
    .map(picture => model.word_lengths(picture).size)

  var lines = table_line("Words", "Patterns")
  for words in 0..=(word_counts.max() else 0) {
    patterns = word_counts.count(count => count == words)
    if patterns > 0 { lines += table_line("{words}", "{patterns}") }
  }

  lines + table_line("Total", "{word_counts.size}")
}

fn table_line(words: Str, patterns: Str) -> Text {
  "{words.pad_start(5)}  {patterns.pad_start(8)}\n"
}

// The list that the command should print. Of two mirror images, it draws the whiter if that meets
// the options, and otherwise the other if that does.
pub fn expected_list(
  width: Width,
  narrowing: Narrowing = Narrowing {},
  limit: Int? = none,
) -> Text {
  var pictures = stacking.qualifying_pictures(width)
    .filter(picture => not model.is_whiter(model.mirrored(picture), picture))
    .filter_map(whiter => {
      [whiter, model.mirrored(whiter)].filter(each => model.meets(each, narrowing)).first()
    })

  // Sorts are stable, so the last one decides, and the earlier ones break its ties.
  pictures.sort_with((a, b) => model.is_whiter(a, b))
  pictures.sort_by(picture => model.word_lengths(picture).size)
  pictures.sort_by(picture => model.black_squares(picture))

  var lines = "", shown = 0
  for picture in pictures {
    if shown == limit { break }
    shown += 1
    lines += "{model.word_lengths(picture).size} words, {model.black_squares(picture)} black\n"
    for row in picture { lines += "{row}\n" }
    lines += "\n"
  }

  lines + "Shown {shown} of {pictures.size}\n"
}

const saved_tables = embed "../test/tables/"

test "stacking rows gives the tables that test/widest.sh expects" {
  width = each(6..=9)
  (_, saved) =
    saved_tables.first_where(file => file.0 == "{width}.txt") else panic("no table is saved")
  expect saved.utf8() == expected_table(width)
}
