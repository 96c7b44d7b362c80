// These tests run the real main on a simulated machine.
import server/scenarios { CommandResult, run_command, start_command, write_file }

const example: [u8] = embed "../examples/river-trust.json"
const example_report: [u8] = embed "../examples/river-trust.txt"

fn with_tool(scene: fn()) {
  scenarios.run(main, autostart: false, () => {
    write_file("example.json", example)
    scene()
  })
}

test "the example's report" with scenarios {
  set_time_limit(120s)
  with_tool(() => {
    expect run_command("example.json") == CommandResult { stdout: example_report.utf8_lossy() }
  })
}

test "--csv prints the months" with scenarios {
  with_tool(() => {
    lines = run_command("--csv example.json").stdout.lines()
    expect lines.size == 1 + 3 * 120 and lines[1].starts_with("Every month,1,1,")
  })
}

test "a bad plan exits with 1, and a bad command line with 2" with scenarios {
  with_tool(() => {
    write_file("bad.json", example.replace("[12]", "[13]"))
    expect run_command("bad.json") == CommandResult {
      exit_code: 1,
      stderr: "goodwill: bad.json: \"calendars[2].mailings[0].months[0]\": must be 1 to 12\n",
    }

    expect run_command("x")
      == CommandResult { exit_code: 2, stderr: "goodwill: \"x\": no such file or folder\n" }
    expect run_command("").exit_code == 2
    expect run_command("--help").stdout.contains("usage")
  })
}

test "the help is printed a line at a time" with scenarios {
  help = """
    usage: goodwill [options] PLAN
    Compares appeal calendars by ten years of income and by the supporters they wear out.
      PLAN          a JSON file of donor groups, rates, costs and calendars
      --csv         print each calendar's months as CSV, in place of the report
      --group NAME  show only the group with this name
      --mix         choose a calendar for each group, and compare that mix too
      -h, --help
    """
  with_tool(() => {
    expect run_command("--help") == CommandResult { stdout: "{help}\n" }
  })
}

test "a reader that goes away ends the tool with 141" with scenarios {
  set_time_limit(120s)
  with_tool(() => {
    process = start_command("example.json")
    process.close_output()
    expect process.wait_for_exit(1m) == 141
  })
}

fn plan_with_mailing(mailing: Str) -> Text {
  """
    \{ "yearly_cap": 14, "fatigue_tests": [50, 200],
      "costs": \{ "appeal": 0.85, "monthly_ask": 1.4, "thank_you": 0.6, "payment_reminder": 1.0 },
      "groups": [\{
        "name": "Donors", "supporters": 50, "gift": 35, "monthly_gift": 0, "response": 0.07,
        "lapsed_response": 0.025, "monthly_response": 0, "opt_out": 0, "fatigue": 0.05 }],
      "calendars": [
        \{ "name": "Quarterly", "mailings": [{mailing}] },
        \{ "name": "December", "mailings": [\{ "send": "appeal", "months": [12] }] }] }
    """
}

test "an empty `to` or `months` exits with 1, and is named" with scenarios {
  (mailing, complaint) = each(
    (
      `{ "send": "appeal", "months": [3, 6, 9, 12], "to": [] }`,
      `"calendars[0].mailings[0].to": can't be empty, so leave it out to send to everyone`,
    ),
    (`{ "send": "appeal", "months": [] }`, `"calendars[0].mailings[0].months": can't be empty`),
  )
  with_tool(() => {
    write_file("plan.json", plan_with_mailing(mailing))
    expect run_command("plan.json")
      == CommandResult { exit_code: 1, stderr: "goodwill: plan.json: {complaint}\n" }
  })
}

test "an empty `mailings` is allowed" with scenarios {
  with_tool(() => {
    write_file("plan.json", plan_with_mailing(""))
    expect run_command("plan.json").exit_code == 0
  })
}
