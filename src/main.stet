// goodwill [--csv] PLAN
//
// Reads a plan and prints a report. This is the only module that uses files or streams.
import cli
import io
import system
import ./plan as plans { Plan, as_assumed }
import ./report
import ./simulation { simulate_plan }
import ./study { study_plan }
import ./timeline

// Compares appeal calendars by ten years of income and by the supporters they wear out.
data Options {
  plan: cli.File,  // a JSON file of donor groups, rates, costs and calendars
  csv: Bool,       // print each calendar's months as CSV, in place of the report
}

Options is cli.Cli { plan as "PLAN" }

fn compare(plan: Plan) -> Text {
  report.text(plan, simulate_plan(plan, as_assumed).outcomes, study_plan(plan))
}

fn report_error(exit_code: u8, message: Str) -> u8 {
  io.report(exit_code, "goodwill: {system.unquoted_line(message)}")
}

// Returns the exit code. The help comes here too, since `cli` would exit with 101 if it was lost.
fn print_output(output: Str) -> u8 {
  io.with_stdout(print => print(output)) catch e {
    return report_error(3, "the output is incomplete: {e.text()}")
  }

  0
}

fn main() -> u8 {
  options = cli.read<Options>("goodwill", prints_help: false) catch e {
    if e.reason != :help { return cli.report(e) }
    return print_output(e.help.map(line => "{line.unquoted()}\n").join(""))
  }

  source = io.read(options.plan.path()) catch e { return report_error(2, "{e}") }
  plan = plans.read(source) catch e { return report_error(1, "{options.plan.text()}: {e.message}") }
  output = if options.csv {
    timeline.text(plan, simulate_plan(plan, as_assumed).outcomes)
  } else {
    compare(plan)
  }

  print_output(output)
}
