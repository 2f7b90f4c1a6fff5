// The command: reads a yard plan, and prints the report on it.
import cli
import io
import system
import ./parser
import ./report

type Columns = Int where 20 <= it <= 1000

// Drives each rig through a yard plan, and shows the ground it sweeps and the slots it can use.
data Options {
  plan: cli.File?,       // the yard plan, or standard input if there's none
  width: Columns = 100,  // draw the yard about this many characters wide
}

Options is cli.Cli { plan as "PLAN" }

data Failure { exit_code: u8, message: Text }

fn run(options: Options) {
  input = io.reader_or_stdin(options.plan?.path()).read_all() catch e {
    fail Failure { exit_code: 2, message: "{e}" }
  }

  plan = parser.parse(input) catch mistake {
    fail Failure { exit_code: 1, message: "line {mistake.line}: {mistake.message}" }
  }

  if plan.rigs.is_empty() {
    fail Failure { exit_code: 1, message: "the plan has no rig" }
  }

  text = report.write(plan, options.width)
  io.with_stdout(print => print(text)) catch e {
    fail Failure { exit_code: 3, message: "the output is incomplete: {e}" }
  }
}

fn main() -> u8 {
  options = cli.read<Options>("sweptpath") catch e { return cli.report(e) }
  run(options) catch failure {
    return io.report(failure.exit_code, "sweptpath: {system.unquoted_line(failure.message)}")
  }

  0
}
