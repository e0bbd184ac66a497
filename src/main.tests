import server/scenarios { CommandResult, run_command }
import ./stacking

test "the table lists word counts in order, and then the total" with scenarios {
  scenarios.run(main, autostart: false, () => {
    expected = """
      Words  Patterns
          6         1
          8         2
         10         7
      Total        10
      """

    expect run_command("5") == CommandResult { stdout: "{expected}\n" }
  })
}

test "each width prints the table that stacking rows gives" with scenarios {
  width = each(1..=9)
  expected = stacking.expected_table(width)
  scenarios.run(main, autostart: false, () => {
    expect run_command("{width}") == CommandResult { stdout: expected }
  })
}

test "word counts are ordered as numbers, whatever order they were found in" {
  rows = in_order(Map.of_pairs([(10, 1), (8, 3), (12, 2), (6, 3)]))
  expect rows.map(row => (row.key, row.value)) == [(6, 3), (8, 3), (10, 1), (12, 2)]
}

test "a width that's too narrow for a word has an empty table" with scenarios {
  scenarios.run(main, autostart: false, () => {
    expect run_command(each("1", "2"))
      == CommandResult { stdout: "Words  Patterns\nTotal         0\n" }
  })
}

test "anything but one width from 1 to 9 is refused" with scenarios {
  (arguments, problem) = each(
    ("0", "WIDTH must be 1 to 9"),
    ("10", "WIDTH must be 1 to 9"),
    ("-3", "WIDTH must be 1 to 9"),
    ("nine", "WIDTH has to be an integer"),
    ("", "too few arguments for WIDTH: expected 1"),
    ("3 4", "too many arguments for WIDTH: expected 1"),
  )

  scenarios.run(main, autostart: false, () => {
    expect run_command(arguments)
      == CommandResult { exit_code: 2, stderr: "gridcount: {problem} (see --help)\n" }
  })
}

test "the help says how mirror images, flips, turns and black edges count" with scenarios {
  scenarios.run(main, autostart: false, () => {
    expected = """
      usage: gridcount WIDTH
      Counts the symmetric crossword patterns of a square grid, by their number of words.
      A pattern and its left-right mirror image count once. Diagonal flips and quarter turns count
      separately. All-black edges are allowed, but the all-black grid isn't counted.
        WIDTH  squares along each side
        -h, --help
      """

    expect run_command(each("--help", "-h")) == CommandResult { stdout: "{expected}\n" }
  })
}
