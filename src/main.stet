import cli
import unicode
import ./census
import ./pattern { Width }

// Counts the symmetric crossword patterns of a square grid, by their number of words.
// A pattern and its left-right mirror image count once. Diagonal flips and quarter turns count
// separately. All-black edges are allowed, but the all-black grid isn't counted.
data Options {
  width: Width,  // squares along each side
}

Options is cli.Cli { width as "WIDTH" }

fn format_counts(counts: Map<Int, Int>) -> Text {
  var rows: List<List<Text>> = [["Words", "Patterns"]]
  for entry in counts.entry_list().sorted_by(each => each.key) {
    rows.push(["{entry.key}", "{entry.value}"])
  }

  rows.push(["Total", "{counts.values().sum()}"])
  unicode.format_table(rows, [:right, :right])
}

fn main() -> u8 {
  options = cli.read<Options>("gridcount") catch e { return cli.report(e) }
  Console.print(format_counts(census.count_by_words(options.width)).trim_end())
  0
}
