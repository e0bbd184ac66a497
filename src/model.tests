// A slow, plain model of SPEC.md and the options, which works on pictures and calls none of the
// program's code.
import ./narrowing { Narrowing }
import ./pattern { Width }
import ./pictures { Picture, draw }

pub fn mirrored(picture: Picture) -> Picture {
  draw(picture.size, (row, column) => picture[row].bytes.reversed()[column] == '.')
}

pub fn flipped_diagonally(picture: Picture) -> Picture {
  draw(picture.size, (row, column) => picture[column][row] == '.')
}

pub fn word_lengths(picture: Picture) -> List<Int> {
  across_lengths(picture) + across_lengths(flipped_diagonally(picture))
}

pub fn across_lengths(picture: Picture) -> List<Int> {
  picture.flat_map(line => line.split('#').map(run => run.size)).filter(length => length > 0)
}

pub fn is_symmetric(picture: Picture) -> Bool {
  squares = picture.join("")
  squares.bytes.reversed() == squares.bytes
}

// Walks out from one white square, and sees whether it meets all the others.
pub fn is_connected(picture: Picture) -> Bool {
  var whites = List<(Int, Int)>()
  for row, squares in picture {
    for column, square in squares.bytes {
      if square == '.' { whites.push((row, column)) }
    }
  }

  start = whites.first() else return false
  var reached: List<(Int, Int)> = [start], visited = 0
  while visited < reached.size {
    (row, column) = reached[visited]
    for other in whites {
      if (other.0 - row).abs() + (other.1 - column).abs() == 1 { reached.push_unique(other) }
    }

    visited += 1
  }

  reached.size == whites.size
}

pub fn qualifies(picture: Picture) -> Bool {
  is_symmetric(picture)
    and word_lengths(picture).all(length => length >= 3)
    and is_connected(picture)
}

pub fn is_whiter(picture: Picture, other: Picture) -> Bool {
  for row, squares in picture {
    for column, square in squares.bytes {
      if square != other[row][column] { return square == '.' }
    }
  }

  false
}

pub fn black_squares(picture: Picture) -> Int { picture.join("").count("#") }

fn has_black_edge(picture: Picture) -> Bool {
  [picture, flipped_diagonally(picture)].any(lines => {
    not lines[0].has('.') or not lines[lines.size - 1].has('.')
  })
}

pub fn meets(picture: Picture, narrowing: Narrowing) -> Bool {
  words = word_lengths(picture).size
  if narrowing.words is some(range) and (words < range.low or words > range.high) { return false }
  if narrowing.max_black is some(most) and black_squares(picture) > most { return false }
  if narrowing.full_size and has_black_edge(picture) { return false }
  if narrowing.black_at is some(square) and picture[square.row - 1][square.column - 1] != '#' {
    return false
  }

  // Each length that was asked for uses up one across word.
  lengths = narrowing.across else return true
  var unused = across_lengths(picture)
  for length, times in lengths.times {
    for _ in 0..times { _ = unused.remove(unused.find(length) else return false) }
  }

  true
}

// Tries every way to fill the first half of the squares, with the second half as its reverse.
pub fn qualifying_pictures(width: Width) -> List<Picture> {
  squares = width * width
  var found = List<Picture>()
  for bits in 0..1 << squares.ceil_div(2) {
    picture = draw(width, (row, column) => {
      at = row * width + column
      ((bits >> min(at, squares - 1 - at)) & 1) == 1
    })

    if qualifies(picture) { found.push(picture) }
  }

  found
}
