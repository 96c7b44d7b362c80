// These tests run the real main on a simulated machine.
import json
import server/scenarios { CommandResult, run_command, start_command, write_file }
import ./command { run_on_source, with_plan_file }
import ./samples { appeals, givers, plan_of }

const example: [u8] = embed "../examples/river-trust.json"
const example_report: [u8] = embed "../examples/river-trust.txt"

test "the example's report" with scenarios {
  set_time_limit(120s)
  expect run_on_source("", example) == CommandResult { stdout: example_report.utf8_lossy() }
}

test "--csv prints the months" with scenarios {
  lines = run_on_source("--csv", example).stdout.lines()
  expect lines.size == 1 + 3 * 120 and lines[1].starts_with("Every month,1,1,")
}

test "a bad plan exits with 1, and a bad command line with 2" with scenarios {
  with_plan_file(example, () => {
    write_file("bad.json", example.replace("[12]", "[13]"))
    expect run_command("bad.json") == CommandResult {
      exit_code: 1,
      stderr: "goodwill: bad.json: \"calendars[2].mailings[0].months[0]\": must be 1 to 12\n",
    }

    expect run_command("x")
      == CommandResult { exit_code: 2, stderr: "goodwill: \"x\": no such file or folder\n" }
    expect run_command("").exit_code == 2
    expect run_command("--help").stdout.contains("usage")
  })
}

test "the help is printed a line at a time" with scenarios {
  help = """
    usage: goodwill [options] PLAN
    Compares appeal calendars by ten years of income and by the supporters they wear out.
      PLAN          a JSON file of donor groups, rates, costs and calendars
      --csv         print each calendar's months as CSV, in place of the report
      --group NAME  show only the group with this name
      --mix         choose a calendar for each group, and compare that mix too
      -h, --help
    """
  with_plan_file(example, () => {
    expect run_command("--help") == CommandResult { stdout: "{help}\n" }
  })
}

test "a reader that goes away ends the tool with 141" with scenarios {
  set_time_limit(120s)
  with_plan_file(example, () => {
    process = start_command("plan.json")
    process.close_output()
    expect process.wait_for_exit(1m) == 141
  })
}

// A Plan can't hold an empty mailing, so this puts one in its text.
fn plan_with_mailing(mailing: Str) -> Text {
  groups = [givers("Donors", 50, gift: 35, rates: (0.07, 0.025), fatigue: 0.05)]
  plan = plan_of(groups, [appeals("Quarterly", []), appeals("December", [12])])
  json.encode(plan).replace("[]", "[{mailing}]")
}

test "an empty `to` or `months` exits with 1, and is named" with scenarios {
  (mailing, complaint) = each(
    (
      `{ "send": "appeal", "months": [3, 6, 9, 12], "to": [] }`,
      `"calendars[0].mailings[0].to": can't be empty, so leave it out to send to everyone`,
    ),
    (`{ "send": "appeal", "months": [] }`, `"calendars[0].mailings[0].months": can't be empty`),
  )
  expect run_on_source("", plan_with_mailing(mailing))
    == CommandResult { exit_code: 1, stderr: "goodwill: plan.json: {complaint}\n" }
}

test "an empty `mailings` is allowed" with scenarios {
  expect run_on_source("", plan_with_mailing("")).exit_code == 0
}
