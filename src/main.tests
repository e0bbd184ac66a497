// Compares both the table and the list with the model's, for the same options. Any other case that
// runs the command goes beside the code that it's about:
// - tabulation.tests, for a table
// - listing.tests, for a list
// - refusals.tests, for a command line that's refused
// - options.tests, for the help, or for a way to write a good option
import server/scenarios { CommandResult, run_command }
import ./arguments { Square }
import ./command_lines { Choices }
import ./expected_output { expected_list, expected_table }
import ./narrowing { Narrowing }

test "a black square off the middle lines of the widest grids matches the model" with scenarios {
  set_time_limit(120s)
  (width, row, column) = each((8, 1, 4), (9, 1, 1), (9, 8, 6))
  narrowing = Narrowing { black_at: Square { row, column } }
  line = command_lines.asking_for(width, narrowing)
  scenarios.run(main, autostart: false, () => {
    expect run_command(line) == CommandResult { stdout: expected_table(width, narrowing) }
    expect run_command("{line} --list") == CommandResult { stdout: expected_list(width, narrowing) }
  })
}

type SmallWidth = Int where 1 <= it <= 7
type SmallLimit = Int where 1 <= it <= 12

test "a narrowed table and list match the model's" (
  width: SmallWidth,
  choices: Choices,
  limit: SmallLimit,
) with scenarios {
  narrowing = choices.narrowing(width)
  line = command_lines.asking_for(width, narrowing)
  scenarios.run(main, autostart: false, () => {
    expect run_command(line) == CommandResult { stdout: expected_table(width, narrowing) }
    expect run_command("--list {line}") == CommandResult { stdout: expected_list(width, narrowing) }
    expect run_command("--limit {limit} {line} --list")
      == CommandResult { stdout: expected_list(width, narrowing, limit) }
  })
}
