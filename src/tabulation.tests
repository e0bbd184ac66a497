// Tests the table, mostly by running the command: first with no options, and then narrowed.
import server/scenarios { CommandResult, run_command }
import ./expected_output { expected_table }
import ./main

test "word counts are ordered as numbers, whatever order they were found in" {
  rows = in_order(Map.of_pairs([(10, 1), (8, 3), (12, 2), (6, 3)]))
  expect rows.map(row => (row.key, row.value)) == [(6, 3), (8, 3), (10, 1), (12, 2)]
}

test "the table lists word counts in order, and then the total" with scenarios {
  scenarios.run(main.main, autostart: false, () => {
    expected = """
      Words  Patterns
          6         1
          8         2
         10         7
      Total        10
      """

    expect run_command("5") == CommandResult { stdout: "{expected}\n" }
  })
}

test "each width prints the table that stacking rows gives" with scenarios {
  width = each(1..=9)
  expected = expected_table(width)
  scenarios.run(main.main, autostart: false, () => {
    expect run_command("{width}") == CommandResult { stdout: expected }
  })
}

test "a width that's too narrow for a word has an empty table" with scenarios {
  scenarios.run(main.main, autostart: false, () => {
    expect run_command(each("1", "2"))
      == CommandResult { stdout: "Words  Patterns\nTotal         0\n" }
  })
}

test "--words narrows the table and its total, before or after the width" with scenarios {
  scenarios.run(main.main, autostart: false, () => {
    expect run_command(each("5 --words 6-8", "--words 0-9 5")) == CommandResult {
      stdout: "Words  Patterns\n    6         1\n    8         2\nTotal         3\n",
    }
  })
}

test "--full-size leaves out the patterns with an all-black edge" with scenarios {
  scenarios.run(main.main, autostart: false, () => {
    expected = """
      Words  Patterns
         14       100
         16        60
         18         3
         20         2
         22         1
      Total       166
      """

    expect run_command("--full-size 7") == CommandResult { stdout: "{expected}\n" }
  })
}

test "the options combine" with scenarios {
  scenarios.run(main.main, autostart: false, () => {
    expected = """
      Words  Patterns
         26       133
         28        61
      Total       194
      """

    expect run_command("9 --across 9,7,7 --words 26-30 --max-black 14")
      == CommandResult { stdout: "{expected}\n" }
  })
}

test "--black-at narrows the table, along with the other options" with scenarios {
  scenarios.run(main.main, autostart: false, () => {
    expect run_command("9 --black-at 1,5 --across 9,7,7 --words 26-30 --max-black 14")
      == CommandResult {
        stdout: "Words  Patterns\n   26        63\n   28        32\nTotal        95\n",
      }
  })
}

test "asking for what no pattern has gives an empty table" with scenarios {
  scenarios.run(main.main, autostart: false, () => {
    expect run_command(
      each(
        "5 --words 0",
        "5 --words 7",
        "5 --words 11-1000",
        "5 --across 6",
        "5 --black-at 3,3",
        "1 --black-at 1,1",
      )
    ) == CommandResult { stdout: "Words  Patterns\nTotal         0\n" }
  })
}
