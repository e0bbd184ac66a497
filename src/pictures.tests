// Lets tests write a pattern as a picture, with a text for each row: "." is white and "#" is black.
import ./pattern { Pattern, Width }

pub type Picture = List<Text>

pub fn pattern_of(picture: Picture) -> Pattern {
  var drawn = Pattern.all_white(picture.size)
  for row, squares in picture {
    for column, square in squares.bytes {
      if square == '#' { drawn.blacken(row, column) }
    }
  }

  drawn
}

pub fn draw(width: Width, is_white: fn(Int, Int) -> Bool) -> Picture {
  List.filled_by(width, row => {
    List.filled_by(width, column => if is_white(row, column) { "." } else { "#" }).join("")
  })
}

// Makes a picture from generated values. Squares that lie outside it are ignored.
pub fn with_black_squares(width: Width, black: [(pattern.Line, pattern.Line)]) -> Picture {
  draw(width, (row, column) => not black.any(square => square.0 == row and square.1 == column))
}
