// The forms that the options' values take on the command line.

// A whole number, 0 or more.
pub data Whole { value: Size }

pub Whole is Shown, FromText {
  misfit = "must be a whole number, 0 or more"

  fn text(self) -> Text { "{@value}" }
  fn read(text: Str) -> Whole? { Whole { value: try whole_number(text) } }
}

// The numbers from `low` to `high`, with both ends included.
pub data Range { low: Size, high: Size } where low <= high

pub Range is Shown, FromText {
  misfit = "must be N or LOW-HIGH, in whole numbers with LOW at most HIGH"

  fn text(self) -> Text { "{@low}-{@high}" }

  fn read(text: Str) -> Range? {
    (first, rest) = text.cut('-')
    last = rest else first
    low = try whole_number(first)
    high = try whole_number(last)

    // Two huge numbers are read as the same one, so it takes their digits to tell which is larger.
    if low > high or is_larger(first, last) { return none }
    Range { low, high }
  }
}

// A number that's too large for a Size is read as the largest one. That changes no answer, since
// every count that it's compared with is far smaller than both.
fn whole_number(digits: Str) -> Size? { digits.bytes.parse_size_clamped() }

fn is_larger(digits: Str, other: Str) -> Bool {
  size = max(digits.size, other.size)
  digits.pad_start(size, '0') > other.pad_start(size, '0')
}
