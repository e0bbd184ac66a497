// Makes the table, which has a row for each word count and then the total.
import unicode
import ./census
import ./narrowing { Narrowing }
import ./pattern { Width }

// Lists the word counts that occur, each with its number of patterns.
fn in_order(counts: Map<Int, Int>) -> List<MapEntry<Int, Int>> {
  claim every row in result { counts.get(row.key) == row.value }
  claim every words, _ in counts { result.any(row => row.key == words) }
  claim every at in 1..result.size { result[at - 1].key < result[at].key }

  counts.entry_list().sorted_by(each => each.key)
}

pub fn table_cells(width: Width, narrowing: Narrowing) -> List<List<Text>> {
  claim never panics except ["deep recursion"]
  claim terminates
  claim result
    == [["Words", "Patterns"]]
      + in_order(census.count_by_words(width, narrowing)).map(row => ["{row.key}", "{row.value}"])
      + [["Total", "{census.counted_patterns(width, narrowing).size}"]]

  counts = census.count_by_words(width, narrowing)
  var rows: List<List<Text>> = [["Words", "Patterns"]]
  for entry in in_order(counts) { rows.push(["{entry.key}", "{entry.value}"]) }

  prove every at in 0..=counts.size { 0 <= counts.values()[..at].sum() <= counts.values().sum() }
  rows.push(["Total", "{counts.values().sum()}"])
  rows
}

pub fn lay_out(cells: [List<Text>]) -> Text {
  claim terminates

  unicode.format_table(cells, [:right, :right]).trim_end()
}
