// Runs the command for its help, and for the ways that good options may be written.
import server/scenarios { CommandResult, run_command }
import ./expected_output { expected_list }
import ./main

test "the help describes each option, and how mirrors, flips, turns and edges count"
    with scenarios {
  scenarios.run(main.main, autostart: false, () => {
    expected = """
      usage: gridcount [options] WIDTH
      Counts the symmetric crossword patterns of a square grid, by their number of words.
      A pattern and its left-right mirror image count once. Diagonal flips and quarter turns count
      separately. All-black edges are allowed, but the all-black grid isn't counted.
        WIDTH                  squares along each side, 1 to 9
        --words N|LOW-HIGH     only patterns with N words, or with LOW to HIGH
        --max-black N          only patterns with at most N black squares
        --full-size            only patterns with no all-black edge
        --across LENGTHS       only patterns with a separate across word of each length, as in 9,7,7
        --black-at ROW,COLUMN  only patterns with that square black, where 1,1 is the top left
        --list                 draw the patterns in place of the table, fewest black squares first
        --limit N              with --list, draw only the first N
        -h, --help
      """

    expect run_command(each("--help", "-h", "9 --black-at 1 --help"))
      == CommandResult { stdout: "{expected}\n" }
  })
}

test "a value may be joined to its option, and the width may follow --" with scenarios {
  scenarios.run(main.main, autostart: false, () => {
    expect run_command("--words=006-08 --max-black=9999999999999999999999999 -- 5")
      == CommandResult {
        stdout: "Words  Patterns\n    6         1\n    8         2\nTotal         3\n",
      }
  })
}

test "a value may be the same as the width, or as another value" with scenarios {
  scenarios.run(main.main, autostart: false, () => {
    expect run_command("5 --across 5 --max-black 5")
      == CommandResult { stdout: "Words  Patterns\n   10         5\nTotal         5\n" }
  })
}

test "no number is too large to narrow or limit by" with scenarios {
  huge = "9".repeat(30)
  scenarios.run(main.main, autostart: false, () => {
    expect run_command("5 --list --words 0-{huge} --max-black {huge} --limit {huge}")
      == CommandResult { stdout: expected_list(5) }
  })
}
