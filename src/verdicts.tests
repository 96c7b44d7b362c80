// Whole reports from the real main, for the things that a verdict has to own up to.
import server/scenarios
import ./command { expect_output }
import ./plan { Calendar, Costs, Group, Percent, Plan, Rate }
import ./samples { appeals, plan_of }

fn donors(name: Str, supporters: Int, fatigue: Rate) -> Group {
  Group {
    name,
    supporters,
    gift: 40,
    monthly_gift: 10,
    response: 0.2,
    lapsed_response: 0.05,
    monthly_response: 0.02,
    opt_out: 0.002,
    fatigue,
  }
}

fn often(name: Str) -> Calendar { appeals(name, [2, 4, 6, 8, 10, 12]) }

fn once() -> Calendar { appeals("Once", [12]) }

fn often_against(rival: Calendar, groups: [Group], fatigue_tests: [Percent]) -> Plan {
  plan = plan_of(groups, [often("Often"), rival], yearly_cap: 12, fatigue_tests: fatigue_tests)
  Plan { ..plan, costs: Costs { appeal: 1, monthly_ask: 1, thank_you: 0.50, payment_reminder: 1 } }
}

test "a winner isn't dependable if every group's fatigue is 0" with scenarios {
  groups = [donors("New", 30, fatigue: 0.0), donors("Loyal", 20, fatigue: 0.0)]
  expect_output("", often_against(once(), groups, [50, 200]), """
    Ten years of 50 invented supporters (seed 1)

    INCOME     Raised  Mailing cost  Net income  Net in year 1  Net in year 10
    Often   21,275.28      2,822.00   18,453.28       1,863.52        1,484.91
    Once     1,229.62        493.00      736.62          68.42          146.63

    SUPPORTERS  Remaining  Monthly  Lapsed  Opted out  Worn out  Contacts  Held back
    Often              34        0      16          8         8     2,822          0
    Once                7        0      43          1         1       493          0
    People are counted at the end of year 10. Remaining: not lapsed, so it includes Monthly.
    Worn out: opted out, or under half their first interest in any month of year 10.
    Held back: contacts that a cap stopped.

    NET INCOME BY FATIGUE      Often    Once  Leader
    50% of assumed         18,453.28  736.62   Often
    As assumed             18,453.28  736.62   Often
    200% of assumed        18,453.28  736.62   Often

    VERDICT
    With fatigue as assumed, "Often" wins by 17,716.66.
    No calendar is dependable: every group's fatigue is 0, so the tests vary nothing.
    """)
}

test "a tie says so too if every group's fatigue is 0" with scenarios {
  groups = [donors("New", 10, fatigue: 0.0)]
  expect_output("", often_against(often("Same"), groups, [200]), """
    Ten years of 10 invented supporters (seed 1)

    INCOME    Raised  Mailing cost  Net income  Net in year 1  Net in year 10
    Often   3,751.09        584.00    3,167.09         309.50          109.48
    Same    3,751.09        584.00    3,167.09         309.50          109.48

    SUPPORTERS  Remaining  Monthly  Lapsed  Opted out  Worn out  Contacts  Held back
    Often               6        0       4          2         2       584          0
    Same                6        0       4          2         2       584          0
    People are counted at the end of year 10. Remaining: not lapsed, so it includes Monthly.
    Worn out: opted out, or under half their first interest in any month of year 10.
    Held back: contacts that a cap stopped.

    NET INCOME BY FATIGUE     Often      Same  Leader
    As assumed             3,167.09  3,167.09   (tie)
    200% of assumed        3,167.09  3,167.09   (tie)

    VERDICT
    With fatigue as assumed, the top calendars tie.
    No calendar is dependable: every group's fatigue is 0, so the tests vary nothing.
    """)
}

test "each group whose fatigue is exactly 0 is named, in the plan's order" with scenarios {
  groups = [
    donors("New", 30, fatigue: 0.0),
    donors("Loyal", 20, fatigue: 0.0001),
    donors("Board", 10, fatigue: 0.0),
  ]
  expect_output("", often_against(once(), groups, [50, 200]), """
    Ten years of 60 invented supporters (seed 1)

    INCOME     Raised  Mailing cost  Net income  Net in year 1  Net in year 10
    Often   24,108.77      3,324.00   20,784.77       2,190.36        1,629.13
    Once     1,564.82        593.00      971.82          58.42          177.38

    SUPPORTERS  Remaining  Monthly  Lapsed  Opted out  Worn out  Contacts  Held back
    Often              39        0      21         10        10     3,324          0
    Once                9        0      51          1         1       593          0
    People are counted at the end of year 10. Remaining: not lapsed, so it includes Monthly.
    Worn out: opted out, or under half their first interest in any month of year 10.
    Held back: contacts that a cap stopped.

    NET INCOME BY FATIGUE      Often    Once  Leader
    50% of assumed         20,784.77  971.82   Often
    As assumed             20,784.77  971.82   Often
    200% of assumed        20,784.77  971.82   Often

    VERDICT
    With fatigue as assumed, "Often" wins by 19,812.95.
    It still wins if fatigue is 50% lower, the furthest tested.
    It still wins if fatigue is 100% higher, the furthest tested.
    "Often" is dependable: it leads in every fatigue test, from 50% to 200% of assumed.
    The tests don't vary "New", whose fatigue is 0.
    The tests don't vary "Board", whose fatigue is 0.
    """)
}

test "such a group is named after a tie too" with scenarios {
  groups = [donors("New", 10, fatigue: 0.1), donors("Board", 2, fatigue: 0.0)]
  expect_output("", often_against(often("Same"), groups, [200]), """
    Ten years of 12 invented supporters (seed 1)

    INCOME    Raised  Mailing cost  Net income  Net in year 1  Net in year 10
    Often   2,613.57        704.00    1,909.57         271.22           15.59
    Same    2,613.57        704.00    1,909.57         271.22           15.59

    SUPPORTERS  Remaining  Monthly  Lapsed  Opted out  Worn out  Contacts  Held back
    Often               4        0       8          2         9       704          0
    Same                4        0       8          2         9       704          0
    People are counted at the end of year 10. Remaining: not lapsed, so it includes Monthly.
    Worn out: opted out, or under half their first interest in any month of year 10.
    Held back: contacts that a cap stopped.

    NET INCOME BY FATIGUE     Often      Same  Leader
    As assumed             1,909.57  1,909.57   (tie)
    200% of assumed        1,323.93  1,323.93   (tie)

    VERDICT
    With fatigue as assumed, the top calendars tie.
    No calendar is dependable: none leads in every fatigue test, from 100% to 200% of assumed.
    The tests don't vary "Board", whose fatigue is 0.
    """)
}

test "a plan in which everyone tires gets no warning" with scenarios {
  groups = [donors("New", 50, fatigue: 0.01)]
  expect_output("", often_against(once(), groups, [50, 200]), """
    Ten years of 50 invented supporters (seed 1)

    INCOME     Raised  Mailing cost  Net income  Net in year 1  Net in year 10
    Often   17,643.35      2,785.00   14,858.35       1,762.08        1,037.66
    Once     1,183.33        493.00      690.33          68.42          146.63

    SUPPORTERS  Remaining  Monthly  Lapsed  Opted out  Worn out  Contacts  Held back
    Often              30        0      20          9         9     2,785          0
    Once                7        0      43          1         1       493          0
    People are counted at the end of year 10. Remaining: not lapsed, so it includes Monthly.
    Worn out: opted out, or under half their first interest in any month of year 10.
    Held back: contacts that a cap stopped.

    NET INCOME BY FATIGUE      Often    Once  Leader
    50% of assumed         16,337.37  736.62   Often
    As assumed             14,858.35  690.33   Often
    200% of assumed        12,865.57  690.33   Often

    VERDICT
    With fatigue as assumed, "Often" wins by 14,168.02.
    It still wins if fatigue is 50% lower, the furthest tested.
    It still wins if fatigue is 100% higher, the furthest tested.
    "Often" is dependable: it leads in every fatigue test, from 50% to 200% of assumed.
    """)
}

test "a tipping point is called rough" with scenarios {
  groups = [donors("New", 40, fatigue: 0.2)]
  expect_output("", often_against(once(), groups, [25, 400]), """
    Ten years of 40 invented supporters (seed 1)

    INCOME    Raised  Mailing cost  Net income  Net in year 1  Net in year 10
    Often   2,977.92      2,064.00      913.92         645.21         -114.01
    Once      650.77        390.00      260.77          78.42           64.03

    SUPPORTERS  Remaining  Monthly  Lapsed  Opted out  Worn out  Contacts  Held back
    Often               3        0      37         16        40     2,064          0
    Once                2        0      38          2        15       390          0
    People are counted at the end of year 10. Remaining: not lapsed, so it includes Monthly.
    Worn out: opted out, or under half their first interest in any month of year 10.
    Held back: contacts that a cap stopped.

    NET INCOME BY FATIGUE     Often    Once         Leader
    25% of assumed         6,024.87  512.69          Often
    As assumed               913.92  260.77  Often (close)
    400% of assumed         -628.49   81.34           Once
    Close: the lead is small enough to be luck, so another seed could change it.

    VERDICT
    With fatigue as assumed, "Often" wins by 653.15, which could be luck.
    It still wins if fatigue is 75% lower, the furthest tested.
    If fatigue is 35% higher (135% of assumed), "Once" wins instead.
    Take these as rough: with another seed, or at an untried percentage, the winner may change sooner.
    No calendar is dependable: none leads in every fatigue test, from 25% to 400% of assumed.
    """)
}

test "that comes after both sides, and an untested group comes last" with scenarios {
  groups = [Group { ..donors("Board", 1, fatigue: 0.0), gift: 5 }, donors("New", 40, fatigue: 0.4)]
  expect_output("", often_against(once(), groups, [25, 400]), """
    Ten years of 41 invented supporters (seed 1)

    INCOME    Raised  Mailing cost  Net income  Net in year 1  Net in year 10
    Often   1,715.81      1,889.00     -173.19         574.79         -118.63
    Once      557.63        400.00      157.63          77.42           18.55

    SUPPORTERS  Remaining  Monthly  Lapsed  Opted out  Worn out  Contacts  Held back
    Often               1        0      40         23        40     1,889          0
    Once                3        0      38          2        37       400          0
    People are counted at the end of year 10. Remaining: not lapsed, so it includes Monthly.
    Worn out: opted out, or under half their first interest in any month of year 10.
    Held back: contacts that a cap stopped.

    NET INCOME BY FATIGUE     Often    Once        Leader
    25% of assumed         3,838.34  393.53         Often
    As assumed              -173.19  157.63  Once (close)
    400% of assumed         -486.84   29.92          Once
    Close: the lead is small enough to be luck, so another seed could change it.

    VERDICT
    With fatigue as assumed, "Once" wins by 330.82, which could be luck.
    If fatigue is 33% lower (67% of assumed), "Often" wins instead.
    It still wins if fatigue is 300% higher, the furthest tested.
    Take these as rough: with another seed, or at an untried percentage, the winner may change sooner.
    No calendar is dependable: none leads in every fatigue test, from 25% to 400% of assumed.
    The tests don't vary "Board", whose fatigue is 0.
    """)
}
