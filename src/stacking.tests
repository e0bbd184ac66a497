// A second search, which takes the model in model.tests up to the widest grid. The program decides
// one square at a time, and this stacks whole rows of text. It calls none of the program's code.
import ./model
import ./narrowing { Narrowing }
import ./pattern { Width }
import ./pictures { Picture }

// The table that the command should print. Of two mirror images, it counts the one that sorts
// first, if either of them meets the options.
pub fn expected_table(width: Width, narrowing: Narrowing = Narrowing {}) -> Text {
  word_counts = qualifying_pictures(width)
    .filter(picture => picture <= model.mirrored(picture))
    .filter(picture => [picture, model.mirrored(picture)].any(each => model.meets(each, narrowing)))
    .map(picture => model.word_lengths(picture).size)

  var lines = table_line("Words", "Patterns")
  for words in 0..=(word_counts.max() else 0) {
    patterns = word_counts.count(count => count == words)
    if patterns > 0 { lines += table_line("{words}", "{patterns}") }
  }

  lines + table_line("Total", "{word_counts.size}")
}

fn table_line(words: Str, patterns: Str) -> Text {
  "{words.pad_start(5)}  {patterns.pad_start(8)}\n"
}

// The list that the command should print. Of two mirror images, it draws the whiter if that meets
// the options, and otherwise the other if that does.
pub fn expected_list(
  width: Width,
  narrowing: Narrowing = Narrowing {},
  limit: Int? = none,
) -> Text {
  var pictures = qualifying_pictures(width)
    .filter(picture => not model.is_whiter(model.mirrored(picture), picture))
    .filter_map(whiter => {
      [whiter, model.mirrored(whiter)].filter(each => model.meets(each, narrowing)).first()
    })

  // Sorts are stable, so the last one decides, and the earlier ones break its ties.
  pictures.sort_with((a, b) => model.is_whiter(a, b))
  pictures.sort_by(picture => model.word_lengths(picture).size)
  pictures.sort_by(picture => model.black_squares(picture))

  var lines = "", shown = 0
  for picture in pictures {
    if shown == limit { break }
    shown += 1
    lines += "{model.word_lengths(picture).size} words, {model.black_squares(picture)} black\n"
    for row in picture { lines += "{row}\n" }
    lines += "\n"
  }

  lines + "Shown {shown} of {pictures.size}\n"
}

pub fn qualifying_pictures(width: Width) -> List<Picture> {
  long_word_pictures(width).filter(picture => model.is_connected(picture))
}

// Lists every symmetric picture that has no short word, whether or not it has a pocket.
pub fn long_word_pictures(width: Width) -> List<Picture> {
  rows = long_word_rows(width)
  middle_rows = rows.filter(row => row == reversed(row))
  var stacks: List<Picture> = [[]]
  for at in 0..width {
    partner = width - 1 - at
    var taller = List<Picture>()
    for stack in stacks {
      if partner < at {
        add_each(stack, [reversed(stack[partner])], edit taller)
      } else {
        add_each(stack, if partner == at { middle_rows } else { rows }, edit taller)
      }
    }

    stacks = taller
  }

  // The bottom edge ends words as a black row would.
  stacks.filter(stack => can_go_under(stack, "#".repeat(width)))
}

fn long_word_rows(width: Width) -> List<Text> {
  var rows: List<Text> = [""]
  for _ in 0..width { rows = rows.map(row => "{row}.") + rows.map(row => "{row}#") }
  rows.filter(row => row.split('#').all(run => run.size == 0 or run.size >= 3))
}

fn reversed(row: Str) -> Text {
  row.bytes.reversed().into_text() else panic("a row is ASCII")
}

fn add_each(stack: Picture, rows: [Text], edit taller: List<Picture>) {
  for row in rows {
    if can_go_under(stack, row) { taller.push(stack + [row]) }
  }
}

// None of the row's black squares would end a down word of one or two letters.
fn can_go_under(stack: Picture, row: Str) -> Bool {
  for column, square in row.bytes {
    if square == '.' { continue }
    var letters = 0
    while letters < stack.size and stack[stack.size - 1 - letters][column] == '.' { letters += 1 }
    if letters is 1 | 2 { return false }
  }

  true
}

test "stacking rows finds just what trying every symmetric grid finds" {
  width = each(1..=5)
  expect qualifying_pictures(width).sorted() == model.qualifying_pictures(width).sorted()
}

test "each stack is symmetric, has only long words, and is listed once" {
  stacks = long_word_pictures(each(1..=9))
  expect stacks.all(stack => model.is_symmetric(stack))
  expect stacks.all(stack => model.word_lengths(stack).all(length => length >= 3))
  expect Set.of(stacks).size == stacks.size
}

const saved_tables = embed "../test/tables/"

test "stacking rows gives the tables that test/widest.sh expects" {
  width = each(6..=9)
  (_, saved) =
    saved_tables.first_where(file => file.0 == "{width}.txt") else panic("no table is saved")
  expect saved.utf8() == expected_table(width)
}
