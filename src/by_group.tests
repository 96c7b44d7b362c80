// Whole outputs from the real main, with the options that look at each group.
import json
import server/scenarios { CommandResult, run_command, write_file }
import ./main
import ./plan { Calendar, Costs, Group, Mailing, MonthOfYear, Percent, Plan }
import ./samples { appeals, every_month, sending }

fn new_donors(supporters: Int) -> Group {
  Group {
    name: "New donors",
    supporters,
    gift: 35,
    monthly_gift: 15,
    response: 0.1,
    lapsed_response: 0.03,
    monthly_response: 0.02,
    opt_out: 0.002,
    fatigue: 0.07,
  }
}

fn loyal_donors(supporters: Int) -> Group {
  Group {
    ..new_donors(supporters),
    name: "Loyal donors",
    gift: 60,
    response: 0.2,
    lapsed_response: 0.08,
    fatigue: 0.05,
    yearly_cap: 10,
  }
}

fn old_prospects(supporters: Int) -> Group {
  Group {
    ..new_donors(supporters),
    name: "Old prospects",
    starts_as: :lapsed,
    gift: 15,
    response: 0.02,
    lapsed_response: 0.01,
    fatigue: 0.1,
  }
}

fn thanks(months: [MonthOfYear]) -> Mailing {
  Mailing { send: :thank_you, months, to: [:one_time, :monthly] }
}

fn monthly() -> Calendar { appeals("Every month", every_month) }

fn quarterly() -> Calendar {
  Calendar { name: "Quarterly", mailings: [sending(:appeal, [3, 6, 9, 12]), thanks([1, 7])] }
}

fn year_end() -> Calendar {
  Calendar { name: "Year end only", mailings: [sending(:appeal, [12]), thanks([1])] }
}

fn plan_of(seed: Int, fatigue_tests: [Percent], groups: [Group], calendars: [Calendar]) -> Plan {
  costs = Costs { appeal: 0.85, monthly_ask: 1.40, thank_you: 0.60, payment_reminder: 1 }
  Plan { seed, yearly_cap: 12, costs, fatigue_tests, groups, calendars }
}

fn three_groups() -> Plan {
  groups = [new_donors(60), loyal_donors(40), old_prospects(50)]
  plan_of(5, [50, 200, 400], groups, [quarterly(), monthly(), year_end()])
}

fn two_groups() -> Plan {
  plan_of(1, [200], [loyal_donors(20), old_prospects(15)], [quarterly(), year_end()])
}

fn run(options: Str, plan: Plan) -> CommandResult {
  var outcome = CommandResult {}
  scenarios.run(main.main, autostart: false, () => {
    write_file("plan.json", json.encode(plan))
    outcome = run_command("{options} plan.json")
  })

  outcome
}

fn expect_output(options: Str, plan: Plan, output: Str) {
  expect run(options, plan) == CommandResult { stdout: "{output}\n" }
}

test "--group reports on that group alone, in the plan's spelling" with scenarios {
  expect_output("--group 'loyal DONORS'", three_groups(), """
    Ten years of 40 invented supporters in "Loyal donors" (seed 5)

    INCOME            Raised  Mailing cost  Net income  Net in year 1  Net in year 10
    Quarterly      12,066.74      1,550.15   10,516.59       1,743.07          948.73
    Every month    21,012.85      2,897.65   18,115.20       3,405.73        1,348.21
    Year end only   3,350.69        412.25    2,938.44         358.97          305.63

    SUPPORTERS     Remaining  Monthly  Lapsed  Opted out  Worn out  Contacts  Held back
    Quarterly             17        0      23          5         5     1,959          0
    Every month           20        0      20         13        29     3,409        664
    Year end only          8        0      32          2         2       525          0
    People are counted at the end of year 10. Remaining: not lapsed, so it includes Monthly.
    Worn out: opted out, or under half their first interest. Held back: contacts that a cap stopped.

    NET INCOME BY FATIGUE  Quarterly  Every month  Year end only               Leader
    50% of assumed         14,053.92    29,562.38       2,989.64          Every month
    As assumed             10,516.59    18,115.20       2,938.44          Every month
    200% of assumed         6,777.43     8,675.22       2,592.33  Every month (close)
    400% of assumed         3,825.54     4,755.92       2,095.61  Every month (close)
    Close: the lead is small enough to be luck, so another seed could change it.

    VERDICT
    With fatigue as assumed, "Every month" wins by 7,598.61.
    It still wins if fatigue is 50% lower, the furthest tested.
    It still wins if fatigue is 300% higher, the furthest tested.
    "Every month" leads in every fatigue test, from 50% to 400% of assumed.
    No calendar is dependable, though, since a lead marked close could be luck.
    """)
}

test "nothing is dependable for a group whose own fatigue is 0" with scenarios {
  board = Group {
    ..new_donors(3),
    name: "Board",
    gift: 200,
    response: 0.3,
    lapsed_response: 0.2,
    fatigue: 0.0,
  }

  plan = plan_of(1, [50, 200, 400], [new_donors(60), board], [monthly(), quarterly()])
  expect_output("--group Board", plan, """
    Ten years of 3 invented supporters in "Board" (seed 1)

    INCOME          Raised  Mailing cost  Net income  Net in year 1  Net in year 10
    Every month  19,057.82        143.65   18,914.17       2,581.07        1,379.10
    Quarterly    10,571.62        137.40   10,434.22         745.33          541.92

    SUPPORTERS   Remaining  Monthly  Lapsed  Opted out  Worn out  Contacts  Held back
    Every month          1        0       2          2         2       169          0
    Quarterly            2        0       1          0         0       179          0
    People are counted at the end of year 10. Remaining: not lapsed, so it includes Monthly.
    Worn out: opted out, or under half their first interest. Held back: contacts that a cap stopped.

    NET INCOME BY FATIGUE  Every month  Quarterly               Leader
    50% of assumed           18,914.17  10,434.22  Every month (close)
    As assumed               18,914.17  10,434.22  Every month (close)
    200% of assumed          18,914.17  10,434.22  Every month (close)
    400% of assumed          18,914.17  10,434.22  Every month (close)
    Close: the lead is small enough to be luck, so another seed could change it.

    VERDICT
    With fatigue as assumed, "Every month" wins by 8,479.95, which could be luck.
    No calendar is dependable: this group's fatigue is 0, so the tests vary nothing.
    """)
}

test "a group's verdict doesn't name another whose fatigue is 0" with scenarios {
  var plan = three_groups()
  plan.groups[each(0, 2)].fatigue = 0.0
  expect run("--group 'Loyal donors'", plan) == run("--group 'Loyal donors'", three_groups())
}

test "a group is found however its name was typed" with scenarios {
  var plan = two_groups()
  plan.groups[1].name = "No\u{eb}l"
  name = each("NO\u{cb}L", " no\u{eb}l\u{a0}", "Noe\u{308}l")
  expect run("--group '{name}'", plan).stdout
    .starts_with("Ten years of 15 invented supporters in \"No\u{eb}l\" (seed 1)\n")
}

test "an unknown group exits with 2" with scenarios {
  name = each("Legacies", "Loyal", "Quarterly", "")
  expect run("{each("", "--csv")} --group '{name}'", two_groups())
    == CommandResult { exit_code: 2, stderr: "goodwill: no group is named \"{name}\"\n" }
}
