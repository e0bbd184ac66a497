// Puts the counted patterns in order, and draws them.
import ./census
import ./definition
import ./measures { black_count, word_count }
import ./narrowing { Narrowing }
import ./pattern { Pattern, Width }
import ./whiteness { shading }

pub fn listed_patterns(width: Width, narrowing: Narrowing) -> List<Pattern> {
  // The list and the table agree.
  claim result.size == census.counted_patterns(width, narrowing).size
  claim every words: Int {
    result.count(grid => word_count(grid) == words)
      == (census.count_by_words(width, narrowing).get(words) else 0)
  }

  // Nothing is listed that can't be used.
  claim every grid in result {
    grid.width == width and definition.qualifies(grid) and definition.meets(grid, narrowing)
  }

  // Every drawing has `#` just where `--black-at` asks, so none has to be flipped to be used.
  claim if narrowing.black_at is some(square) and square.row <= width and square.column <= width {
    every grid in result { drawn_rows(grid)[square.row - 1][square.column - 1] == '#' }
  }

  // Everything that can be is listed exactly once, itself or as its mirror image.
  claim every grid: Pattern {
    if grid.width == width and definition.qualifies(grid) and definition.meets(grid, narrowing) {
      result.count(each => each == grid or each == grid.mirrored()) == 1
    }
  }

  claim every grid in result { definition.is_the_one_to_draw(grid, narrowing) }

  claim every at in 1..result.size { definition.is_listed_before(result[at - 1], result[at]) }

  counted = census.counted_patterns(width, narrowing)
  grids = counted.keys().sorted_by(grid => sort_key(grid))

  prove every grid: Pattern { grids.has(grid) == counted.has(grid) }
  prove every i in 0..grids.size {
    every j in 0..i { grids[j] != grids[i] }
  }

  prove every grid: Pattern {
    if grid.width == width and definition.qualifies(grid) and definition.meets(grid, narrowing) {
      grids.count(each => each == grid or each == grid.mirrored()) == 1
    }
  } by {
    pattern.mirror_undoes_itself(grid)
    one_of_two_is_listed_once(grids, grid, grid.mirrored())
  }

  prove every at in 1..grids.size { definition.is_listed_before(grids[at - 1], grids[at]) } by {
    prove grids[at - 1] != grids[at]
    prove grids[at - 1].width == grids[at].width
    prove sort_key(grids[at - 1]) <= sort_key(grids[at])
    keys_give_the_order(grids[at - 1], grids[at])
  }

  grids
}

// Fewest black squares come first. Ties go to fewest words, and then to the whiter.
fn sort_key(grid: Pattern) -> (Size, Size, List<u8>) {
  (black_count(grid), word_count(grid), shading(grid))
}

proof fn keys_give_the_order(a: Pattern, b: Pattern) {
  require a.width == b.width, a != b, sort_key(a) <= sort_key(b)
  claim definition.is_listed_before(a, b)

  whiteness.shadings_never_tie(a, b)
  whiteness.lesser_shading_is_whiter(a, b)
}

proof fn one_of_two_is_listed_once(grids: [Pattern], a: Pattern, b: Pattern) {
  require every i in 0..grids.size {
    every j in 0..i { grids[j] != grids[i] }
  }

  require a == b or not (grids.has(a) and grids.has(b))
  claim grids.count(each => each == a or each == b) == Int(grids.has(a) or grids.has(b))

  if grids.size > 0 { one_of_two_is_listed_once(grids[..grids.size - 1], a, b) }
}

pub fn list_text(width: Width, narrowing: Narrowing, limit: Size?) -> Text {
  claim never panics except ["deep recursion"]
  claim terminates

  spec all = listed_patterns(width, narrowing)
  spec shown = if limit is some(most) and most < all.size { most } else { all.size }
  claim result == "{all[..shown].map(grid => entry_text(grid)).join("")}Shown {shown} of {all.size}"

  grids = listed_patterns(width, narrowing)
  entries = grids.first_items(limit else grids.size).map(grid => entry_text(grid))
  "{entries.join("")}Shown {entries.size} of {grids.size}"
}

// Ends with an empty line.
fn entry_text(grid: Pattern) -> Text {
  "{word_count(grid)} words, {black_count(grid)} black\n{drawn_rows(grid).join("\n")}\n\n"
}

fn drawn_rows(grid: Pattern) -> List<Text> {
  claim result.size == grid.width
  claim every row, squares in result {
    squares.size == grid.width and every column in 0..grid.width {
      squares[column] == if grid.is_white(row, column) { '.' } else { '#' }
    }
  }

  List.filled_by(grid.width, row => {
    var squares = ""
    for column in 0..grid.width {
      squares.push(if grid.is_white(row, column) { '.' } else { '#' })
    }

    squares
  })
}
