// A second search, which takes the model in model.tests up to the widest grid. The program decides
// one square at a time, and this stacks whole rows of text. It calls none of the program's code.
import ./model
import ./pattern { Width }
import ./pictures { Picture }

pub fn qualifying_pictures(width: Width) -> List<Picture> {
  long_word_pictures(width).filter(picture => model.is_connected(picture))
}

// Lists every symmetric picture that has no short word, whether or not it has a pocket.
pub fn long_word_pictures(width: Width) -> List<Picture> {
  rows = long_word_rows(width)
  middle_rows = rows.filter(row => row == reversed(row))
  var stacks: List<Picture> = [[]]
  for at in 0..width {
    partner = width - 1 - at
    var taller = List<Picture>()
    for stack in stacks {
      if partner < at {
        add_each(stack, [reversed(stack[partner])], edit taller)
      } else {
        add_each(stack, if partner == at { middle_rows } else { rows }, edit taller)
      }
    }

    stacks = taller
  }

  // The bottom edge ends words as a black row would.
  stacks.filter(stack => can_go_under(stack, "#".repeat(width)))
}

fn long_word_rows(width: Width) -> List<Text> {
  var rows: List<Text> = [""]
  for _ in 0..width { rows = rows.map(row => "{row}.") + rows.map(row => "{row}#") }
  rows.filter(row => row.split('#').all(run => run.size == 0 or run.size >= 3))
}

fn reversed(row: Str) -> Text {
  row.bytes.reversed().into_text() else panic("a row is ASCII")
}

fn add_each(stack: Picture, rows: [Text], edit taller: List<Picture>) {
  for row in rows {
    if can_go_under(stack, row) { taller.push(stack + [row]) }
  }
}

// None of the row's black squares would end a down word of one or two letters.
fn can_go_under(stack: Picture, row: Str) -> Bool {
  for column, square in row.bytes {
    if square == '.' { continue }
    var letters = 0
    while letters < stack.size and stack[stack.size - 1 - letters][column] == '.' { letters += 1 }
    if letters is 1 | 2 { return false }
  }

  true
}

test "stacking rows finds just what trying every symmetric grid finds" {
  width = each(1..=5)
  expect qualifying_pictures(width).sorted() == model.qualifying_pictures(width).sorted()
}

test "each stack is symmetric, has only long words, and is listed once" {
  stacks = long_word_pictures(each(1..=9))
  expect stacks.all(stack => model.is_symmetric(stack))
  expect stacks.all(stack => model.word_lengths(stack).all(length => length >= 3))
  expect Set.of(stacks).size == stacks.size
}
