// agenda [FILE] [--fit] [--width N]
//
// Reads a working group's experts and issues, and prints a timed agenda for its next meeting.
import cli
import io
import system
import ./agenda
import ./backlog { Backlog }
import ./fit
import ./meeting
import ./plan
import ./report
import ./widths { Width }

// Orders the issues in FILE, or on standard input, so that experts spend less time waiting.
data Options {
  file: cli.File?,
  fit: Bool,      // put off the issues that can't be held, and say why
  width: Width?,  // keep about N partial agendas at each step of the search
}

Options is cli.Cli { file as "FILE", width as "--width N" }

table Trouble   | exit_code: u8 {
  impossible    | 1
  bad_input     | 2
  output_lost   | 3
  not_found     | 4
  bad_selection | 5
}

data Failure { trouble: Trouble, message: Text }
data Output { text: Text, warnings: List<Text> = [] }

fn run(options: Options) {
  group = backlog.parse(io.reader_or_stdin(options.file?.path()).read_all()) catch e {
    fail Failure { trouble: :bad_input, message: "{e}" }
  }

  Output { text, warnings } = report_for(group, options) catch meeting.BadSelection(_) {
    fail Failure { trouble: :bad_selection, message: "the old module's selection is wrong" }
  }

  io.with_stdout(add => add(text)) catch e {
    fail Failure { trouble: :output_lost, message: "the output is incomplete: {e}" }
  }

  for warning in warnings { io.print_error("agenda: {warning}") }
}

fn report_for(group: Backlog, options: Options) -> Output {
  if options.fit {
    return Output { text: report.render_fitted(group, fit.make(group, options.width)) }
  }

  selected = meeting.select(group)
  width = widths.given_or_default(options.width, selected)
  chosen = plan.make(selected, width) catch e { fail refusal(e, selected, width) }
  Output { text: report.render(chosen), warnings: report.warnings(group, selected) }
}

fn refusal(reason: plan.NoPlan, selected: meeting.Meeting, width: Width) -> Failure {
  message = match reason {
    :overbooked(why) => report.explain(why)
    :impossible if selected.issues.any(issue => issue.at is not none) => {
      "no agenda fits the experts' times and the fixed times"
    }
    :impossible => "no agenda fits the experts' times"
    :not_found => "no valid agenda was found, but there may be one: try a --width above {width}"
  }

  Failure {
    trouble: if reason is :not_found { :not_found } else { :impossible },
    message: "{message} (--fit puts off what can't be held)",
  }
}

fn main() -> u8 {
  // A script can't mistake a refusal for an agenda.
  claim if run failed _ { result != 0 }
  claim if meeting.select failed _ { result == 5 }

  // Exit code 1 is only for a meeting that has no valid agenda.
  claim if result == 1 {
    any meeting.select(_) returned selected { agenda.is_impossible(selected) }
  }

  // With --fit, no meeting is refused.
  claim if result is 1 | 4 {
    any run(given) failed _ { not given.fit }
  }

  options = cli.read<Options>("agenda") catch e { return cli.report(e) }
  run(options) catch failure {
    return io.report(failure.trouble.exit_code, "agenda: {system.unquoted_line(failure.message)}")
  }

  0
}
