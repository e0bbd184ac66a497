// Runs the command with bad arguments. The tests of one fault come first, and then those of which
// fault is named when there are several, in the order that README.md gives.
import server/scenarios { run_command }
import ./command_lines { BadValue, BadWidth, Given, Loose, Option }
import ./expected_refusals { Fault, first_faults, refused }
import ./main

test "anything but one width from 1 to 9 is refused" with scenarios {
  (arguments, fault): (Str, Fault) = each(
    ("0", :width_out_of_range),
    ("10", :width_out_of_range),
    ("-3", :width_out_of_range),
    ("nine", :width_not_an_integer),
    ("", :no_width),
    ("3 4", :too_many_loose),
  )

  scenarios.run(main.main, autostart: false, () => {
    expect run_command(arguments) == refused(fault)
  })
}

test "a bad option is refused by name" with scenarios {
  (arguments, fault): (Str, Fault) = each(
    ("7 --words 14-12", :malformed(:words)),
    ("7 --words -3", :malformed(:words)),
    ("7 --words ''", :malformed(:words)),
    ("7 --words", :no_value(:words)),
    ("--words 14 7 --words 14", :repeated(:words)),
    ("7 --max-black -1", :malformed(:max_black)),
    ("7 --max-black", :no_value(:max_black)),
    ("7 --max-black 4 --max-black 6", :repeated(:max_black)),
    ("7 --full-size --full-size", :repeated(:full_size)),
    ("7 --full-size=yes", :malformed(:full_size)),
    ("7 --across 7,2", :malformed(:across)),
    ("7 --across --full-size", :option_for_value(:across)),
    ("9 --across 9, 7, 7", :malformed(:across)),
    ("9 --across 9,7 7", :too_many_loose),
    ("7 --across 7 --across 3", :repeated(:across)),
    ("5 --black-at 6,3", :square_outside_grid),
    ("--black-at 3,6 5", :square_outside_grid),
    ("9 --black-at 10,3", :malformed(:black_at)),
    ("5 --black-at 0,3", :malformed(:black_at)),
    ("5 --black-at -1,3", :malformed(:black_at)),
    ("5 --black-at 3", :malformed(:black_at)),
    ("9 --black-at 1, 5", :malformed(:black_at)),
    ("9 --black-at=1, 5", :malformed(:black_at)),
    ("9 --black-at 1 5", :malformed(:black_at)),
    ("--black-at 1 ,5", :malformed(:black_at)),
    ("--black-at 9", :malformed(:black_at)),
    ("9 --black-at --list", :malformed(:black_at)),
    ("9 --black-at 1,5 7", :too_many_loose),
    ("--black-at=1,5", :no_width),
    ("5 --black-at", :no_value(:black_at)),
    ("5 --black-at 1,3 --black-at 3,1", :repeated(:black_at)),
    ("--list 7 --list", :repeated(:list)),
    ("5 --limit 3", :limit_without_list),
    ("5 --list --limit 0", :malformed(:limit)),
    ("5 --list --limit", :no_value(:limit)),
    ("5 --list --limit 3 --limit=3", :repeated(:limit)),
  )

  scenarios.run(main.main, autostart: false, () => {
    expect run_command(arguments) == refused(fault)
  })
}

test "a width that's too large isn't blamed on --black-at" with scenarios {
  arguments = each("15 --black-at 1,12", "--black-at 8,10 11", "15 --black-at 1,5")
  scenarios.run(main.main, autostart: false, () => {
    expect run_command(arguments) == refused(:width_out_of_range)
  })
}

test "a lone integer outside 1 to 9 is blamed, whatever values the options have" (
  options: List<Given>,
  gap: Size,
) with scenarios {
  scenarios.run(main.main, autostart: false, () => {
    for width in BadWidth.all {
      line = command_lines.made_of(command_lines.once_each(options), [(width.spelling, gap)])
      expect run_command(line) == refused(:width_out_of_range)
    }
  })
}

test "the width is blamed only when it's the one loose argument" with scenarios {
  (arguments, fault): (Str, Fault) = each(
    ("--black-at 1,12 -- 15", :width_out_of_range),
    ("15 --black-at 1,12 --", :width_out_of_range),
    ("--black-at --list 15", :width_out_of_range),
    ("15 -- 15", :too_many_loose),
    ("--words 26", :no_width),
    ("99999999999999999999999x", :width_not_an_integer),
    ("--word 26", :misspelled("--word", :words)),
    ("-words 26", :one_dash(:words)),
    ("15 --black-at 1,12 --bogus", :unknown("--bogus")),
  )

  scenarios.run(main.main, autostart: false, () => {
    expect run_command(arguments) == refused(fault)
  })
}

test "a malformed value with a space in it isn't blamed on the width" with scenarios {
  (arguments, fault): (Str, Fault) = each(
    ("9 --words 26- 30", :malformed(:words)),
    ("9 --words 26, 28", :malformed(:words)),
    ("9 --words= 26", :malformed(:words)),
    ("9 --across=9, 7, 7", :malformed(:across)),
    ("9 --max-black 1, 4", :malformed(:max_black)),
    ("--max-black 1, 4 9", :malformed(:max_black)),
    ("9 --list --limit 1, 000", :malformed(:limit)),
    // These values are good, so what follows them is only a stray argument.
    ("9 --across 9 7 7", :too_many_loose),
    ("9 --words 26 - 30", :too_many_loose),
  )

  scenarios.run(main.main, autostart: false, () => {
    expect run_command(arguments) == refused(fault)
  })
}

test "a malformed value is blamed on its option, whichever that is" with scenarios {
  option = each(Option.all)
  is_joined = each(false, true)
  loose: List<Loose> = each([], [:good_width], [:word], [:good_width, :bad_width(:ten)])
  scenarios.run(main.main, autostart: false, () => {
    for bad_value in BadValue.all {
      options = [Given { option, bad_value, is_joined }]
      for gap in 0..=1 {
        line =
          command_lines.made_of(options, loose.map(argument => (argument.spelling(), Size(gap))))
        expect run_command(line) == refused(first_faults(options, loose)[0])
      }
    }
  })
}

test "whatever follows -- is loose, even if it's spelled like an option" with scenarios {
  option = each(Option.all)
  scenarios.run(main.main, autostart: false, () => {
    expect run_command("9 -- {option.spelling} x") == refused(:too_many_loose)
    expect run_command("9 --words 26- -- {option.spelling}") == refused(:malformed(:words))
  })
}

test "a repeated flag is blamed only if nothing else is wrong, and --full-size before --list"
    with scenarios {
  (arguments, fault): (Str, Fault) = each(
    ("--full-size 5 --full-size", :repeated(:full_size)),
    ("5 --list --list --full-size --full-size", :repeated(:full_size)),
    ("5 --full-size --full-size --list --list", :repeated(:full_size)),
    ("5 --max-black 5 --list --full-size --list", :repeated(:list)),
    ("15 --list --list", :width_out_of_range),
    ("5 --full-size --full-size --limit 3", :limit_without_list),
    ("5 --list -- --list", :too_many_loose),
  )

  scenarios.run(main.main, autostart: false, () => {
    expect run_command(arguments) == refused(fault)
  })
}

type FewLoose = List<(Loose, Size)> where it.size <= 3

test "a refusal names the fault that comes first, in any mix of options and loose arguments" (
  drawn: List<Given>,
  loose: FewLoose,
) with scenarios {
  options = command_lines.once_each(drawn)
  line = command_lines.made_of(options, loose.map(((argument, gap)) => (argument.spelling(), gap)))
  faults = first_faults(options, loose.map(((argument, _)) => argument))
  scenarios.run(main.main, autostart: false, () => {
    outcome = run_command(line)
    if faults.is_empty() {
      expect outcome.exit_code == 0
    } else {
      expect faults.map(fault => refused(fault)).has(outcome)
    }
  })
}
