// Reads the command line, and prints the table, the list or a refusal.
import cli
import io
import ./listing
import ./options { Options, program_name }
import ./refusals
import ./tabulation

fn read_options() -> Options {
  claim if succeeds { cli.read<Options> returned result }

  typed = Env.args()
  arguments = typed.map(argument => argument[..])
  options = cli.read<Options>(program_name, reject_repeats: true) catch e {
    fail refusals.first_fault(e, arguments)
  }

  if refusals.repeated_flag(arguments) is some(fault) { fail fault }
  options
}

fn answer(options: Options) -> Text {
  if options.list {
    listing.list_text(options.width, options.narrowing(), options.limit?.value)
  } else {
    tabulation.lay_out(tabulation.table_cells(options.width, options.narrowing()))
  }
}

fn main() -> u8 {
  claim never panics except ["deep recursion"]
  claim never uses Log except [cli.report]
  claim read_options called

  // A width gets its table or its list, and no message beside it. This spells out what `answer`
  // does, and doesn't call it, so that one slip can't change both.
  claim every read_options returned options {
    result == 0
      and io.printed()
        == if options.list {
          "{listing.list_text(options.width, options.narrowing(), options.limit?.value)}\n"
        } else {
          "{tabulation.lay_out(tabulation.table_cells(options.width, options.narrowing()))}\n"
        }
      and not cli.report called
  }

  // A refusal can't be mistaken for an answer.
  claim every read_options failed _ { result == 2 and io.printed() == "" }

  options = read_options() catch e { return cli.report(e) }
  Console.print(answer(options))
  0
}
