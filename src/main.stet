// goodwill [--csv] [--group NAME | --mix] PLAN
//
// Reads a plan and prints a report. This is the only module that uses files or streams.
import cli
import io
import system
import ./lineup { Lineup, mix_name }
import ./mix { choose_mix }
import ./plan as plans { Plan, as_assumed }
import ./report
import ./scope { Scope, whole_plan }
import ./simulation { simulate_plan }
import ./study { study_plan }
import ./timeline

// Compares appeal calendars by ten years of income and by the supporters they wear out.
data Options {
  plan: cli.File,  // a JSON file of donor groups, rates, costs and calendars
  csv: Bool,       // print each calendar's months as CSV, in place of the report
  group: Text?,    // show only the group with this name
  mix: Bool,       // choose a calendar for each group, and compare that mix too
} where group is none or not mix, "--group and --mix can't be used together"

Options is cli.Cli { plan as "PLAN", group as "--group NAME" }

fn compare(plan: Plan, scope: Scope, as_csv: Bool) -> Text {
  outcomes = simulate_plan(plan, as_assumed, scope).outcomes
  if as_csv {
    return timeline.text(Lineup.new(plan, scope.mix).names(plan), outcomes)
  }

  report.text(plan, scope, outcomes, study_plan(plan, scope))
}

// The mix is chosen once, and every fatigue test then gets that same one.
fn compare_with_mix(plan: Plan, as_csv: Bool) -> Text {
  mix = choose_mix(plan)
  comparison = compare(plan, Scope { mix: mix.to_test() }, as_csv)
  if as_csv { comparison } else { "{report.group_table(plan, mix)}\n{comparison}" }
}

fn report_error(exit_code: u8, message: Str) -> u8 {
  io.report(exit_code, "goodwill: {system.unquoted_line(message)}")
}

// Returns the exit code. The help comes here too, since `cli` would exit with 101 if it was lost.
fn print_output(output: Str) -> u8 {
  io.with_stdout(print => print(output)) catch e {
    return report_error(3, "the output is incomplete: {e.text()}")
  }

  0
}

fn main() -> u8 {
  options = cli.read<Options>("goodwill", prints_help: false) catch e {
    if e.reason != :help { return cli.report(e) }
    return print_output(e.help.map(line => "{line.unquoted()}\n").join(""))
  }

  source = io.read(options.plan.path()) catch e { return report_error(2, "{e}") }
  plan = plans.read(source) catch e { return report_error(1, "{options.plan.text()}: {e.message}") }
  if options.group is some(name) {
    group = plan.find_group(name) else return report_error(2, "no group is named \"{name}\"")
    return print_output(compare(plan, Scope { group }, options.csv))
  }

  if options.mix {
    if plan.find_calendar(mix_name) is some(at) {
      advice = "--mix adds \"{mix_name}\", so rename the calendar \"{plan.calendars[at].name}\""
      return report_error(1, "{options.plan.text()}: {advice}")
    }

    return print_output(compare_with_mix(plan, options.csv))
  }

  print_output(compare(plan, whole_plan, options.csv))
}
