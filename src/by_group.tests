// Whole outputs from the real main, with the options that look at each group.
import server/scenarios { CommandResult }
import ./command { expect_output, run }
import ./plan { Calendar, Group, Mailing, MonthOfYear, Plan }
import ./samples { appeals, every_month, plan_of, sending }

const two_groups_csv: [u8] = embed "../test/two-groups-mix.csv"

fn new_donors(supporters: Int) -> Group {
  Group {
    name: "New donors",
    supporters,
    gift: 35,
    monthly_gift: 15,
    response: 0.1,
    lapsed_response: 0.03,
    monthly_response: 0.02,
    opt_out: 0.002,
    fatigue: 0.07,
  }
}

fn loyal_donors(supporters: Int) -> Group {
  Group {
    ..new_donors(supporters),
    name: "Loyal donors",
    gift: 60,
    response: 0.2,
    lapsed_response: 0.08,
    fatigue: 0.05,
    yearly_cap: 10,
  }
}

fn old_prospects(supporters: Int) -> Group {
  Group {
    ..new_donors(supporters),
    name: "Old prospects",
    starts_as: :lapsed,
    gift: 15,
    response: 0.02,
    lapsed_response: 0.01,
    fatigue: 0.1,
  }
}

fn thanks(months: [MonthOfYear]) -> Mailing {
  Mailing { send: :thank_you, months, to: [:one_time, :monthly] }
}

fn monthly() -> Calendar { appeals("Every month", every_month) }

fn quarterly() -> Calendar {
  Calendar { name: "Quarterly", mailings: [sending(:appeal, [3, 6, 9, 12]), thanks([1, 7])] }
}

fn year_end() -> Calendar {
  Calendar { name: "Year end only", mailings: [sending(:appeal, [12]), thanks([1])] }
}

fn three_groups() -> Plan {
  groups = [new_donors(60), loyal_donors(40), old_prospects(50)]
  calendars = [quarterly(), monthly(), year_end()]
  plan_of(groups, calendars, seed: 5, yearly_cap: 12, fatigue_tests: [50, 200, 400])
}

fn two_groups() -> Plan {
  groups = [loyal_donors(20), old_prospects(15)]
  plan_of(groups, [quarterly(), year_end()], yearly_cap: 12, fatigue_tests: [200])
}

test "--group reports on that group alone, in the plan's spelling" with scenarios {
  expect_output("--group 'loyal DONORS'", three_groups(), """
    Ten years of 40 invented supporters in "Loyal donors" (seed 5)

    INCOME            Raised  Mailing cost  Net income  Net in year 1  Net in year 10
    Quarterly      12,066.74      1,550.15   10,516.59       1,743.07          948.73
    Every month    21,012.85      2,897.65   18,115.20       3,405.73        1,348.21
    Year end only   3,350.69        412.25    2,938.44         358.97          305.63

    SUPPORTERS     Remaining  Monthly  Lapsed  Opted out  Worn out  Contacts  Held back
    Quarterly             17        0      23          5         5     1,959          0
    Every month           20        0      20         13        31     3,409        664
    Year end only          8        0      32          2         2       525          0
    People are counted at the end of year 10. Remaining: not lapsed, so it includes Monthly.
    Worn out: opted out, or under half their first interest in any month of year 10.
    Held back: contacts that a cap stopped.

    NET INCOME BY FATIGUE  Quarterly  Every month  Year end only               Leader
    50% of assumed         14,053.92    29,562.38       2,989.64          Every month
    As assumed             10,516.59    18,115.20       2,938.44          Every month
    200% of assumed         6,777.43     8,675.22       2,592.33  Every month (close)
    400% of assumed         3,825.54     4,755.92       2,095.61  Every month (close)
    Close: the lead is small enough to be luck, so another seed could change it.

    VERDICT
    With fatigue as assumed, "Every month" wins by 7,598.61.
    It still wins if fatigue is 50% lower, the furthest tested.
    It still wins if fatigue is 300% higher, the furthest tested.
    "Every month" leads in every fatigue test, from 50% to 400% of assumed.
    No calendar is dependable, though, since a lead marked close could be luck.
    """)
}

test "nothing is dependable for a group whose own fatigue is 0" with scenarios {
  board = Group {
    ..new_donors(3),
    name: "Board",
    gift: 200,
    response: 0.3,
    lapsed_response: 0.2,
    fatigue: 0.0,
  }

  groups = [new_donors(60), board]
  plan = plan_of(groups, [monthly(), quarterly()], yearly_cap: 12, fatigue_tests: [50, 200, 400])
  expect_output("--group Board", plan, """
    Ten years of 3 invented supporters in "Board" (seed 1)

    INCOME          Raised  Mailing cost  Net income  Net in year 1  Net in year 10
    Every month  19,057.82        143.65   18,914.17       2,581.07        1,379.10
    Quarterly    10,571.62        137.40   10,434.22         745.33          541.92

    SUPPORTERS   Remaining  Monthly  Lapsed  Opted out  Worn out  Contacts  Held back
    Every month          1        0       2          2         2       169          0
    Quarterly            2        0       1          0         0       179          0
    People are counted at the end of year 10. Remaining: not lapsed, so it includes Monthly.
    Worn out: opted out, or under half their first interest in any month of year 10.
    Held back: contacts that a cap stopped.

    NET INCOME BY FATIGUE  Every month  Quarterly               Leader
    50% of assumed           18,914.17  10,434.22  Every month (close)
    As assumed               18,914.17  10,434.22  Every month (close)
    200% of assumed          18,914.17  10,434.22  Every month (close)
    400% of assumed          18,914.17  10,434.22  Every month (close)
    Close: the lead is small enough to be luck, so another seed could change it.

    VERDICT
    With fatigue as assumed, "Every month" wins by 8,479.95, which could be luck.
    No calendar is dependable: this group's fatigue is 0, so the tests vary nothing.
    """)
}

test "a group's verdict doesn't name another whose fatigue is 0" with scenarios {
  var plan = three_groups()
  plan.groups[each(0, 2)].fatigue = 0.0
  expect run("--group 'Loyal donors'", plan) == run("--group 'Loyal donors'", three_groups())
}

test "a group is found however its name was typed" with scenarios {
  var plan = two_groups()
  plan.groups[1].name = "No\u{eb}l"
  name = each("NO\u{cb}L", " no\u{eb}l\u{a0}", "Noe\u{308}l")
  expect run("--group '{name}'", plan).stdout
    .starts_with("Ten years of 15 invented supporters in \"No\u{eb}l\" (seed 1)\n")
}

test "an unknown group exits with 2" with scenarios {
  name = each("Legacies", "Loyal", "Quarterly", "")
  expect run("{each("", "--csv")} --group '{name}'", two_groups())
    == CommandResult { exit_code: 2, stderr: "goodwill: no group is named \"{name}\"\n" }
}

test "--mix switches only the group that gains by more than luck" with scenarios {
  expect_output("--mix", three_groups(), """
    NET INCOME BY GROUP  Quarterly  Every month  Year end only           Send
    New donors            1,608.49     1,306.30         237.87    Every month
    Loyal donors         10,516.59    18,115.20       2,938.44    Every month
    Old prospects        -1,498.54    -3,486.26        -379.53  Year end only
    Each group keeps "Every month" unless another calendar beats it there by more than luck.

    Ten years of 150 invented supporters (seed 5)

    INCOME            Raised  Mailing cost  Net income  Net in year 1  Net in year 10
    Quarterly      15,962.89      5,336.35   10,626.54       2,092.85          798.74
    Every month    26,722.59     10,787.35   15,935.24       4,190.69          974.29
    Year end only   4,216.48      1,419.70    2,796.78         347.32          233.02
    Best mix       26,613.97      7,572.00   19,041.97       4,653.94        1,155.59

    SUPPORTERS     Remaining  Monthly  Lapsed  Opted out  Worn out  Contacts  Held back
    Quarterly             33        0     117         19        58     6,546          0
    Every month           28        0     122         71       141    12,691        664
    Year end only         11        0     139          5         5     1,752          0
    Best mix              28        0     122         43        91     8,910        664
    People are counted at the end of year 10. Remaining: not lapsed, so it includes Monthly.
    Worn out: opted out, or under half their first interest in any month of year 10.
    Held back: contacts that a cap stopped.

    NET INCOME BY FATIGUE  Quarterly  Every month  Year end only   Best mix            Leader
    50% of assumed         15,016.32    30,874.75       2,943.18  34,213.32          Best mix
    As assumed             10,626.54    15,935.24       2,796.78  19,041.97          Best mix
    200% of assumed         6,132.63     5,983.43       2,357.94   8,370.71  Best mix (close)
    400% of assumed         2,250.91     1,975.19       1,809.86   3,588.46  Best mix (close)
    Close: the lead is small enough to be luck, so another seed could change it.

    VERDICT
    With fatigue as assumed, "Best mix" wins by 3,106.73.
    It still wins if fatigue is 50% lower, the furthest tested.
    It still wins if fatigue is 300% higher, the furthest tested.
    "Best mix" leads in every fatigue test, from 50% to 400% of assumed.
    No calendar is dependable, though, since a lead marked close could be luck.
    """)
}

test "a tie goes to the first calendar, and the mix's verdict names an untested group"
    with scenarios {
  groups = [old_prospects(30), Group { ..loyal_donors(30), fatigue: 0.0 }]
  calendars = [year_end(), appeals("Twelve appeals", every_month), monthly()]
  expect_output("--mix", plan_of(groups, calendars, seed: 2, yearly_cap: 12), """
    NET INCOME BY GROUP  Year end only  Twelve appeals  Every month            Send
    Old prospects              -237.68       -1,979.72    -1,979.72   Year end only
    Loyal donors              1,655.28       34,734.70    34,734.70  Twelve appeals
    Each group keeps "Twelve appeals" unless another calendar beats it there by more than luck.

    Ten years of 60 invented supporters (seed 2)

    INCOME             Raised  Mailing cost  Net income  Net in year 1  Net in year 10
    Year end only    1,975.90        558.30    1,417.60          58.14           65.14
    Twelve appeals  37,162.23      4,407.25   32,754.98       2,973.55        2,623.57
    Every month     37,162.23      4,407.25   32,754.98       2,973.55        2,623.57
    Best mix        37,032.07      2,535.05   34,497.02       3,195.69        2,731.21

    SUPPORTERS      Remaining  Monthly  Lapsed  Opted out  Worn out  Contacts  Held back
    Year end only           8        0      52          2         2       683          0
    Twelve appeals         27        0      33         21        35     5,185        532
    Every month            27        0      33         21        35     5,185        532
    Best mix               26        0      34          6         6     2,983        532
    People are counted at the end of year 10. Remaining: not lapsed, so it includes Monthly.
    Worn out: opted out, or under half their first interest in any month of year 10.
    Held back: contacts that a cap stopped.

    NET INCOME BY FATIGUE  Year end only  Twelve appeals  Every month   Best mix    Leader
    50% of assumed              1,417.60       32,620.88    32,620.88  34,497.02  Best mix
    As assumed                  1,417.60       32,754.98    32,754.98  34,497.02  Best mix
    200% of assumed             1,417.60       33,205.46    33,205.46  34,497.02  Best mix

    VERDICT
    With fatigue as assumed, "Best mix" wins by 1,742.04.
    It still wins if fatigue is 50% lower, the furthest tested.
    It still wins if fatigue is 100% higher, the furthest tested.
    "Best mix" is dependable: it leads in every fatigue test, from 50% to 200% of assumed.
    It was chosen on these same people, which can flatter it. Try other seeds.
    The tests don't vary "Loyal donors", whose fatigue is 0.
    """)
}

fn like_minded_groups() -> Plan {
  plan_of([new_donors(20), loyal_donors(20)], [year_end(), quarterly()], yearly_cap: 12)
}

test "there's no mix if no group switches" with scenarios {
  expect_output("--mix", like_minded_groups(), """
    NET INCOME BY GROUP  Year end only  Quarterly       Send
    New donors                   10.82     148.24  Quarterly
    Loyal donors              1,156.21   5,181.40  Quarterly
    Each group keeps "Quarterly" unless another calendar beats it there by more than luck.
    No group switches, so there is no mix to test.

    Ten years of 40 invented supporters (seed 1)

    INCOME           Raised  Mailing cost  Net income  Net in year 1  Net in year 10
    Year end only  1,561.68        394.65    1,167.03         119.63          269.43
    Quarterly      6,810.94      1,481.30    5,329.64       1,492.99          829.68

    SUPPORTERS     Remaining  Monthly  Lapsed  Opted out  Worn out  Contacts  Held back
    Year end only          7        0      33          1         1       494          0
    Quarterly             11        0      29          5        10     1,838          0
    People are counted at the end of year 10. Remaining: not lapsed, so it includes Monthly.
    Worn out: opted out, or under half their first interest in any month of year 10.
    Held back: contacts that a cap stopped.

    NET INCOME BY FATIGUE  Year end only  Quarterly     Leader
    50% of assumed              1,235.27   7,454.44  Quarterly
    As assumed                  1,167.03   5,329.64  Quarterly
    200% of assumed             1,015.40   3,558.25  Quarterly

    VERDICT
    With fatigue as assumed, "Quarterly" wins by 4,162.61.
    It still wins if fatigue is 50% lower, the furthest tested.
    It still wins if fatigue is 100% higher, the furthest tested.
    "Quarterly" is dependable: it leads in every fatigue test, from 50% to 200% of assumed.
    """)
}

test "--mix --csv prints only the months, with the mix's last" with scenarios {
  expect run("--mix --csv", two_groups()) == CommandResult { stdout: two_groups_csv.utf8_lossy() }
}

test "a plan's own Best mix is refused by --mix, and by nothing else" with scenarios {
  name = each("Best mix", " BEST MIX\u{a0}")
  var plan = like_minded_groups()
  plan.calendars[1].name = name
  expect run(each("--mix", "--mix --csv"), plan) == CommandResult {
    exit_code: 1,
    stderr: "goodwill: plan.json: --mix adds \"Best mix\", so rename the calendar \"{name}\"\n",
  }

  expect run("", plan).exit_code == 0 and run("--group 'New donors'", plan).exit_code == 0
}

test "a plan's own Best mix wasn't chosen on anyone, so it gets no warning" with scenarios {
  var plan = like_minded_groups()
  plan.calendars[1].name = "Best mix"
  expect run("", plan).stdout.ends_with(
    "\"Best mix\" is dependable: it leads in every fatigue test, from 50% to 200% of assumed.\n"
  )
}

test "--mix with --group exits with 2" with scenarios {
  refusal = run("--mix --group 'Loyal donors'", two_groups())
  expect refusal.exit_code == 2 and refusal.stdout == ""
  expect refusal.stderr.contains("--group and --mix can't be used together")
}
