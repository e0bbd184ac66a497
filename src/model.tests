// A slow, plain model of SPEC.md, which works on pictures and calls none of the program's code.
import ./pictures { Picture, draw }

pub fn mirrored(picture: Picture) -> Picture {
  draw(picture.size, (row, column) => picture[row].bytes.reversed()[column] == '.')
}

pub fn flipped_diagonally(picture: Picture) -> Picture {
  draw(picture.size, (row, column) => picture[column][row] == '.')
}

pub fn word_lengths(picture: Picture) -> List<Int> {
  lines = picture + flipped_diagonally(picture)
  lines.flat_map(line => line.split('#').map(run => run.size)).filter(length => length > 0)
}
