// Puts the counted patterns in order, and draws them.
import ./census
import ./narrowing { Narrowing }
import ./pattern { Pattern, Width }

// Fewest black squares come first. Ties go to fewest words, and then to the whiter.
pub fn listed_patterns(width: Width, narrowing: Narrowing) -> List<Pattern> {
  census.counted_patterns(width, narrowing)
    .keys()
    .sorted_by(grid => (grid.black_count(), grid.word_count(), grid.shading()))
}

pub fn list_text(width: Width, narrowing: Narrowing, limit: Size?) -> Text {
  grids = listed_patterns(width, narrowing)
  entries = grids.first_items(limit else grids.size).map(grid => entry_text(grid))
  "{entries.join("")}Shown {entries.size} of {grids.size}"
}

// Ends with an empty line.
fn entry_text(grid: Pattern) -> Text {
  "{grid.word_count()} words, {grid.black_count()} black\n{drawn_rows(grid).join("\n")}\n\n"
}

fn drawn_rows(grid: Pattern) -> List<Text> {
  List.filled_by(grid.width, row => {
    var squares = ""
    for column in 0..grid.width {
      squares.push(if grid.is_white(row, column) { '.' } else { '#' })
    }

    squares
  })
}
