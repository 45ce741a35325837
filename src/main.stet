// agenda [FILE]
//
// Reads a working group's experts and issues, and prints a timed agenda for its next meeting.
import cli
import io
import system
import ./backlog
import ./meeting
import ./plan
import ./report

// Orders the issues in FILE, or on standard input, so that experts spend less time waiting.
data Options { file: cli.File? }

Options is cli.Cli { file as "FILE" }

table Trouble   | exit_code: u8 {
  impossible    | 1
  bad_input     | 2
  output_lost   | 3
  bad_selection | 5
}

data Failure { trouble: Trouble, message: Text }

fn run(options: Options) {
  group = backlog.parse(io.reader_or_stdin(options.file?.path()).read_all()) catch e {
    fail Failure { trouble: :bad_input, message: "{e}" }
  }

  selected = meeting.select(group) catch _ {
    fail Failure { trouble: :bad_selection, message: "the old module's selection is wrong" }
  }

  chosen = plan.make(selected) catch _ {
    fail Failure { trouble: :impossible, message: "no agenda fits the experts' times" }
  }

  io.with_stdout(add => add(report.render(chosen))) catch e {
    fail Failure { trouble: :output_lost, message: "the output is incomplete: {e}" }
  }
}

fn main() -> u8 {
  options = cli.read<Options>("agenda") catch e { return cli.report(e) }
  run(options) catch failure {
    return io.report(failure.trouble.exit_code, "agenda: {system.unquoted_line(failure.message)}")
  }

  0
}
