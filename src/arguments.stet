// The forms that the options' values take on the command line.
import ./pattern { Width, max_width }

// A whole number, 0 or more.
pub data Whole { value: Size }

pub Whole is Shown, FromText {
  misfit = "must be a whole number, 0 or more"

  fn text(self) -> Text { "{@value}" }
  fn read(text: Str) -> Whole? { Whole { value: try whole_number(text) } }
}

pub data Limit { value: Size } where value >= 1

pub Limit is Shown, FromText {
  misfit = "must be a whole number, 1 or more"

  fn text(self) -> Text { "{@value}" }

  fn read(text: Str) -> Limit? {
    value = try whole_number(text)
    if value >= 1 { Limit { value } } else { none }
  }
}

// The numbers from `low` to `high`, with both ends included.
pub data Range { low: Size, high: Size } where low <= high

pub Range is Shown, FromText {
  misfit = "must be N or LOW-HIGH, in whole numbers with LOW at most HIGH"

  fn text(self) -> Text { "{@low}-{@high}" }

  fn read(text: Str) -> Range? {
    (first, rest) = text.cut('-')
    last = rest else first
    low = try whole_number(first)
    high = try whole_number(last)

    // Two huge numbers are read as the same one, so it takes their digits to tell which is larger.
    if low > high or is_larger(first, last) { return none }
    Range { low, high }
  }
}

// A word length that `--across` can ask for. No qualifying pattern has a shorter word.
pub type Length = Int where 3 <= it <= max_width

// Maps each word length that was given to the number of times that it was.
pub data Lengths { times: Map<Length, Int> }

pub Lengths is Shown, FromText {
  misfit = "must be lengths from 3 to 9, separated by commas alone"

  fn text(self) -> Text {
    @times.entry_list().flat_map(each => List.filled(each.value, "{each.key}")).join(",")
  }

  fn read(text: Str) -> Lengths? {
    var times = Map<Length, Int>()
    for digits in text.split(',') { times.increment(try Length.of(try whole_number(digits))) }
    Lengths { times }
  }
}

// A row or a column as it's typed, counted from 1 at the top left. A `pattern.Line` counts from 0.
pub type Coordinate = Int where 1 <= it <= max_width

// A square of the widest grid.
pub data Square { row: Coordinate, column: Coordinate }

pub Square is Shown, FromText {
  misfit = "must be ROW,COLUMN, each from 1 to the width, separated by a comma alone"

  fn text(self) -> Text { "{@row},{@column}" }

  fn read(text: Str) -> Square? {
    (first, second) = text.cut(',')
    row = try Coordinate.of(try whole_number(first))
    column = try Coordinate.of(try whole_number(try second))
    Square { row, column }
  }
}

// Everything beyond the edge counts as black, so a square out there would rule no pattern out.
pub fn Square.is_inside(self, width: Width) -> Bool { @row <= width and @column <= width }

// A number that's too large for a Size is read as the largest one. That changes no answer, since
// every count that it's compared with is far smaller than both.
fn whole_number(digits: Str) -> Size? { digits.bytes.parse_size_clamped() }

fn is_larger(digits: Str, other: Str) -> Bool {
  size = max(digits.size, other.size)
  digits.pad_start(size, '0') > other.pad_start(size, '0')
}
