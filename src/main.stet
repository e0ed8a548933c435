// The command: reads a plan, and prints its report.
import cli
import io
import system
import ./plan { Plan }
import ./reading
import ./report

// Prints exact completion odds for the project in PLAN, or on standard input. Its lines look like:
//
//   task design: 3 75%, 6 25%
//   task build after design: 8 2/3, 10 1/3
//   deadline 12
//   speedup overtime on build costs 5000: 7 2/3, 9 1/3
//   budget 8000
//   done design took 4  # it's over, and took 4 weeks, whatever was estimated
data Options {
  plan: cli.FileOrDash?,
  exact: Bool,  // print chances as exact fractions
}

Options is cli.Cli { plan as "PLAN" }

table Exit     | code: u8 {
  refused_plan | 1
  unreadable   | 2
  lost_output  | 3
}

type Failure { exit: Exit, message: Text }

fn read_plan(file: cli.FileOrDash?) -> Plan {
  bytes = io.reader_or_stdin(file?.path()).read_all() catch e {
    fail Failure { exit: :unreadable, message: "{e}" }
  }

  text = bytes.utf8()
    else fail Failure { exit: :refused_plan, message: "the plan isn't UTF-8 text" }
  reading.parse(text) catch mistake {
    place = if mistake.line is some(line) { "line {line}: " } else { "" }
    fail Failure { exit: :refused_plan, message: place + mistake.message }
  }
}

fn run(options: Options) {
  text =
    report.write(read_plan(options.plan), if options.exact { :fractions } else { :percentages })
  io.with_stdout(print => print(text)) catch e {
    fail Failure { exit: :lost_output, message: "the output is incomplete: {e}" }
  }
}

fn main() -> u8 {
  options = cli.read<Options>("delays") catch e { return cli.report(e) }
  run(options) catch failure {
    return io.report(failure.exit.code, "delays: {system.unquoted_line(failure.message)}")
  }

  0
}
