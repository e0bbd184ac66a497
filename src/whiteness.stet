// Orders patterns by whiteness, which picks between mirror images and breaks ties in the list. The
// proofs show that comparing shadings gives the order that `definition.is_whiter` describes.
import ./definition
import ./pattern { Line, Pattern, max_width }

// Lists the squares of the widest grid in reading order, with 0 for white and 1 for black. So the
// whiter of two patterns has the lesser shading.
pub fn shading(grid: Pattern) -> List<u8> {
  claim result.size == max_width * max_width
  claim every at, shade in result {
    shade == u8(not grid.is_white(at / max_width, at % max_width))
  }

  List.filled_by(max_width * max_width, at => u8(not grid.is_white(at / max_width, at % max_width)))
}

pub proof fn lesser_shading_is_whiter(a: Pattern, b: Pattern) {
  claim if shading(a) < shading(b) { definition.is_whiter(a, b) }

  if shading(a) < shading(b) {
    at = first_difference(shading(a), shading(b), 0)
    (row, column) = (at / max_width, at % max_width)
    prove every r: Line, c: Line {
      if r < row or (r == row and c < column) { a.is_white(r, c) == b.is_white(r, c) }
    } by {
      prove if r * max_width + c < at {
        shading(a)[r * max_width + c] == shading(b)[r * max_width + c]
      }
    }
  }
}

spec fn first_difference(a: [u8], b: [u8], from: Int) -> Int {
  require a.size == b.size, a.less(b), 0 <= from <= a.size, a[..from] == b[..from]
  decreases a.size - from
  claim 0 <= result < a.size and a[result] < b[result] and a[..result] == b[..result]

  proof less_past(a, b, from)

  if a[from] != b[from] { from } else { first_difference(a, b, from + 1) }
}

pub proof fn shadings_never_tie(a: Pattern, b: Pattern) {
  require a.width == b.width
  claim shading(a) < shading(b) or shading(b) < shading(a) or a == b

  if shading(a) == shading(b) {
    prove every row: Line, column: Line { a.is_white(row, column) == b.is_white(row, column) } by {
      prove shading(a)[row * max_width + column] == shading(b)[row * max_width + column]
    }
  }
}
