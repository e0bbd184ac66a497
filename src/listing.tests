// Tests the list's functions, and then runs the command: plain, with --limit and with --black-at.
import server/scenarios { CommandResult, run_command }
import ./arguments { Square }
import ./expected_output { expected_list }
import ./main
import ./pictures { pattern_of }

test "an entry has a heading, the rows from the top, and an empty line" {
  expect entry_text(pattern_of(["#...", "....", "....", "..##"]))
    == "8 words, 3 black\n#...\n....\n....\n..##\n\n"
}

test "the list has as many patterns of each word count as the table" {
  width = each(1..=9)
  narrowing = Narrowing { full_size: each(false, true) }
  var listed = Map<Int, Int>()
  for grid in listed_patterns(width, narrowing) { listed.increment(word_count(grid)) }
  expect listed == census.count_by_words(width, narrowing)
}

test "the list for each black square matches the model's" {
  width = each(1..=7)
  narrowing = Narrowing { black_at: Square { row: each(1..=width), column: each(1..=width) } }
  expect "{list_text(width, narrowing, none)}\n" == expected_list(width, narrowing)
}

test "--list draws each pattern under its heading, in order" with scenarios {
  scenarios.run(main.main, autostart: false, () => {
    entries = [
      "10 words, 0 black\n.....\n.....\n.....\n.....\n.....\n\n",
      "10 words, 2 black\n....#\n.....\n.....\n.....\n#....\n\n",
      "10 words, 4 black\n....#\n....#\n.....\n#....\n#....\n\n",
      "10 words, 4 black\n...##\n.....\n.....\n.....\n##...\n\n",
      "10 words, 4 black\n#...#\n.....\n.....\n.....\n#...#\n\n",
      "10 words, 6 black\n...##\n....#\n.....\n#....\n##...\n\n",
      "10 words, 8 black\n...##\n...##\n.....\n##...\n##...\n\n",
      "8 words, 10 black\n#...#\n#...#\n#...#\n#...#\n#...#\n\n",
      "8 words, 10 black\n#####\n.....\n.....\n.....\n#####\n\n",
      "6 words, 16 black\n#####\n#...#\n#...#\n#...#\n#####\n\n",
    ]

    expect run_command("5 --list") == CommandResult { stdout: "{entries.join("")}Shown 10 of 10\n" }
  })
}

test "each width prints the list that stacking rows gives" with scenarios {
  width = each(1..=9)
  expected = expected_list(width)
  scenarios.run(main.main, autostart: false, () => {
    expect run_command("{width} --list") == CommandResult { stdout: expected }
  })
}

test "an empty list is only its last line" with scenarios {
  scenarios.run(main.main, autostart: false, () => {
    expect run_command(each("5 --list --across 6", "--list 1", "3 --list --words 0"))
      == CommandResult { stdout: "Shown 0 of 0\n" }
  })
}

test "--limit cuts the list short, and the last line still has the total" with scenarios {
  scenarios.run(main.main, autostart: false, () => {
    expected = """
      26 words, 7 black
      .........
      .........
      .........
      .......##
      ...###...
      ##.......
      .........
      .........
      .........

      26 words, 7 black
      .....#...
      .........
      .........
      .......##
      ....#....
      ##.......
      .........
      .........
      ...#.....

      Shown 2 of 194
      """

    expect run_command("9 --across 9,7,7 --words 26-30 --max-black 14 --list --limit 2")
      == CommandResult { stdout: "{expected}\n" }
  })
}

test "a limit beyond the end of the list shows all of it" with scenarios {
  scenarios.run(main.main, autostart: false, () => {
    expected = """
      8 words, 10 black
      #...#
      #...#
      #...#
      #...#
      #...#

      Shown 1 of 1
      """

    expect run_command("5 --list --across 3,3,3 --words 8 --limit 5")
      == CommandResult { stdout: "{expected}\n" }
  })
}

test "a square in an all-black edge is black like any other" with scenarios {
  (arguments, first) = each(
    ("5 --black-at 1,3 --list", "#####\n.....\n.....\n.....\n#####"),
    ("5 --list --black-at 3,5", "#...#\n#...#\n#...#\n#...#\n#...#"),
  )

  bordered = "6 words, 16 black\n#####\n#...#\n#...#\n#...#\n#####"
  scenarios.run(main.main, autostart: false, () => {
    expect run_command(arguments)
      == CommandResult { stdout: "8 words, 10 black\n{first}\n\n{bordered}\n\nShown 2 of 2\n" }
  })
}

test "--black-at narrows a list that's cut short, and its total" with scenarios {
  scenarios.run(main.main, autostart: false, () => {
    entries = [
      "16 words, 1 black\n.......\n.......\n.......\n...#...\n.......\n.......\n.......\n\n",
      "16 words, 3 black\n......#\n.......\n.......\n...#...\n.......\n.......\n#......\n\n",
    ]

    expect run_command("7 --full-size --black-at 4,4 --list --limit 2")
      == CommandResult { stdout: "{entries.join("")}Shown 2 of 56\n" }
  })
}

test "a pattern is drawn the way round that has the black square, and ordered as drawn"
    with scenarios {
  scenarios.run(main.main, autostart: false, () => {
    // Without --black-at, the first, second and fourth are drawn as their mirror images, and the
    // third comes after the fourth.
    entries = [
      "10 words, 2 black\n#....\n.....\n.....\n.....\n....#\n\n",
      "10 words, 4 black\n#....\n#....\n.....\n....#\n....#\n\n",
      "10 words, 4 black\n#...#\n.....\n.....\n.....\n#...#\n\n",
      "10 words, 4 black\n##...\n.....\n.....\n.....\n...##\n\n",
    ]

    expect run_command("5 --black-at 1,1 --max-black 4 --list")
      == CommandResult { stdout: "{entries.join("")}Shown 4 of 4\n" }
  })
}

test "each drawing has the black square, though it's off the middle lines" with scenarios {
  scenarios.run(main.main, autostart: false, () => {
    entries = [
      "12 words, 4 black\n##....\n......\n......\n......\n......\n....##\n\n",
      "12 words, 6 black\n##....\n#.....\n......\n......\n.....#\n....##\n\n",
      "12 words, 6 black\n##...#\n......\n......\n......\n......\n#...##\n\n",
      "12 words, 6 black\n###...\n......\n......\n......\n......\n...###\n\n",
    ]

    expect run_command("6 --black-at 1,2 --max-black 6 --list")
      == CommandResult { stdout: "{entries.join("")}Shown 4 of 4\n" }
  })
}
