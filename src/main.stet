// interview-days [--json] [--effort N] [REQUEST]
import cli
import io
import system
import ./planner { PlanError }
import ./reports { Report }
import ./requests

// No report is printed but one that the planner has checked.
claim before print_report(report, _) {
  any planner.plan(_, _) returned planned { identical(report, planned) }
}

// The planner gets the request that was read, and the effort that the command line gave.
claim before planner.plan(request, effort) {
  (any requests.read(_) returned parsed { identical(request, parsed) })
    and any cli.read<Options>(_, _, _, _, _) returned options { effort == options.effort }
}

// That request is read from all of the input that the command line named.
claim before requests.read(source) {
  any io.Reader.read_all(_, _) returned input { source == input }
}

claim before io.Reader.read_all(reader, _) {
  any io.reader_or_stdin(_) returned opened { identical(reader, opened) }
}

claim before io.reader_or_stdin(path) {
  any cli.read<Options>(_, _, _, _, _) returned options { path == options.request?.path() }
}

claim never uses Stdout except [print_report, cli.read, cli.report]

// Builds candidates' interview days from a request in JSON, or from standard input if none is
// named.
data Options {
  request: cli.FileOrDash?,
  json: Bool,                  // print the report as JSON
  effort: planner.Effort = 2,  // let each search take N million steps
}

Options is cli.Cli { request as "REQUEST" }

table Cause   | exit_code: u8 {
  bug         | 1
  bad_input   | 2
  output_lost | 3
}

data Failure { cause: Cause, message: Text }

fn failure_of(problem: PlanError) -> Failure {
  match problem {
    :confirmed_break_rule(violation) => Failure {
      cause: :bad_input,
      message: "in the confirmed bookings, {violation.message()}",
    }
    :search_broke_rule(violation) => Failure {
      cause: :bug,
      message: "the search broke a rule: {violation.message()}",
    }
    :old_scheduler_failed(message) => Failure {
      cause: :bug,
      message: "the old scheduler failed: {message}",
    }
    :wrong_free_periods(interviewer) => Failure {
      cause: :bug,
      message: "the old scheduler's free periods for {interviewer} don't match the calendar",
    }
    :old_scheduler_broke_rule(violation) => Failure {
      cause: :bug,
      message: "the old scheduler broke a rule: {violation.message()}",
    }
  }
}

fn run(options: Options) {
  source = io.reader_or_stdin(options.request?.path()).read_all() catch e {
    fail Failure { cause: :bad_input, message: "{e}" }
  }

  request = requests.read(source) catch mistake {
    fail Failure { cause: :bad_input, message: mistake.message() }
  }

  report = planner.plan(request, options.effort) catch problem { fail failure_of(problem) }
  print_report(report, options.json) catch e {
    fail Failure { cause: :output_lost, message: "the output is incomplete: {e}" }
  }
}

fn print_report(report: Report, as_json: Bool) {
  claim if succeeds {
    io.printed() == (if as_json { report.as_json() } else { report.as_text() }).bytes
  }

  io.write_stdout(if as_json { report.as_json() } else { report.as_text() })
}

fn main() -> u8 {
  claim if run called { (result == 0) == (print_report returned _) }

  options = cli.read<Options>("interview-days") catch e { return cli.report(e) }
  run(options) catch failure {
    message = system.unquoted_line(failure.message)
    return io.report(failure.cause.exit_code, "interview-days: {message}")
  }

  0
}
