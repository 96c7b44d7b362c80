// Whole reports from the real main, for plans in which a few people's gifts are large.
import server/scenarios
import ./command { expect_output }
import ./plan { Calendar, Group, Plan }
import ./samples { appeals, every_month, givers, plan_of }

fn quarterly() -> Calendar { appeals("Quarterly", [3, 6, 9, 12]) }

fn december() -> Calendar { appeals("December", [12]) }

test "a patron who always gives doesn't make a sure lead close" with scenarios {
  groups = [
    givers("Regulars", 2000, gift: 5, rates: (1.0, 1.0), fatigue: 0.005),
    givers("Patron", 1, gift: 10_000, rates: (1.0, 1.0), fatigue: 0.005),
  ]
  var plan = plan_of(groups, [quarterly(), december()])
  plan.assumptions.spread = 0.0
  expect_output("", plan, """
    Ten years of 2,001 invented supporters (seed 1)

    INCOME         Raised  Mailing cost  Net income  Net in year 1  Net in year 10
    Quarterly  800,000.00     68,034.00  731,966.00      73,196.60       73,196.60
    December   200,000.00     17,008.50  182,991.50      18,299.15       18,299.15

    SUPPORTERS  Remaining  Monthly  Lapsed  Opted out  Worn out  Contacts  Held back
    Quarterly       2,001        0       0          0         0    80,040          0
    December        2,001        0       0          0         0    20,010          0
    People are counted at the end of year 10. Remaining: not lapsed, so it includes Monthly.
    Worn out: opted out, or under half their first interest in any month of year 10.
    Held back: contacts that a cap stopped.

    NET INCOME BY FATIGUE   Quarterly    December     Leader
    50% of assumed         731,966.00  182,991.50  Quarterly
    As assumed             731,966.00  182,991.50  Quarterly
    200% of assumed        731,966.00  182,991.50  Quarterly

    VERDICT
    With fatigue as assumed, "Quarterly" wins by 548,974.50.
    It still wins if fatigue is 50% lower, the furthest tested.
    It still wins if fatigue is 100% higher, the furthest tested.
    "Quarterly" is dependable: it leads in every fatigue test, from 50% to 200% of assumed.
    """)
}

test "nor do four major donors with ordinary rates" with scenarios {
  groups = [
    givers("Donors", 500, gift: 35, rates: (0.07, 0.025), fatigue: 0.05),
    givers("Major donors", 4, gift: 10_000, rates: (0.6, 0.3), fatigue: 0.05),
  ]
  expect_output("", plan_of(groups, [quarterly(), december()]), """
    Ten years of 504 invented supporters (seed 1)

    INCOME         Raised  Mailing cost  Net income  Net in year 1  Net in year 10
    Quarterly  880,966.99     17,136.00  863,830.99     106,529.37      100,427.23
    December   225,977.65      4,284.00  221,693.65      13,780.10       34,148.76

    SUPPORTERS  Remaining  Monthly  Lapsed  Opted out  Worn out  Contacts  Held back
    Quarterly          60        0     444          0         0    20,160          0
    December           28        0     476          0         0     5,040          0
    People are counted at the end of year 10. Remaining: not lapsed, so it includes Monthly.
    Worn out: opted out, or under half their first interest in any month of year 10.
    Held back: contacts that a cap stopped.

    NET INCOME BY FATIGUE     Quarterly    December     Leader
    50% of assumed         1,013,678.87  235,238.70  Quarterly
    As assumed               863,830.99  221,693.65  Quarterly
    200% of assumed          618,617.97  207,876.52  Quarterly

    VERDICT
    With fatigue as assumed, "Quarterly" wins by 642,137.34.
    It still wins if fatigue is 50% lower, the furthest tested.
    It still wins if fatigue is 100% higher, the furthest tested.
    "Quarterly" is dependable: it leads in every fatigue test, from 50% to 200% of assumed.
    """)
}

test "four major donors switch to a calendar that nets three times as much" with scenarios {
  groups = [
    givers("Donors", 900, gift: 20, rates: (0.1, 0.05), fatigue: 0.15),
    givers("Major donors", 4, gift: 100, rates: (0.9, 0.9), fatigue: 0.005),
  ]
  var plan = plan_of(groups, [appeals("Every month", every_month), quarterly()])
  plan.fatigue_tests = [75, 125]
  expect_output("--mix", plan, """
    NET INCOME BY GROUP  Every month  Quarterly         Send
    Donors                -56,225.76  -7,962.34    Quarterly
    Major donors           51,946.80  17,315.60  Every month
    Each group keeps "Quarterly" unless another calendar beats it there by more than luck.

    Ten years of 904 invented supporters (seed 1)

    INCOME          Raised  Mailing cost  Net income  Net in year 1  Net in year 10
    Every month  87,929.04     92,208.00   -4,278.96       6,963.92       -1,644.16
    Quarterly    40,089.26     30,736.00    9,353.26       3,861.69          116.66
    Best mix     74,992.46     31,008.00   43,984.46       7,324.81        3,579.78

    SUPPORTERS   Remaining  Monthly  Lapsed  Opted out  Worn out  Contacts  Held back
    Every month        177        0     727          0       900   108,480          0
    Quarterly          122        0     782          0       865    36,160          0
    Best mix           122        0     782          0       865    36,480          0
    People are counted at the end of year 10. Remaining: not lapsed, so it includes Monthly.
    Worn out: opted out, or under half their first interest in any month of year 10.
    Held back: contacts that a cap stopped.

    NET INCOME BY FATIGUE  Every month  Quarterly   Best mix    Leader
    75% of assumed            6,090.24  12,891.55  47,522.75  Best mix
    As assumed               -4,278.96   9,353.26  43,984.46  Best mix
    125% of assumed         -10,603.69   6,543.19  41,174.39  Best mix

    VERDICT
    With fatigue as assumed, "Best mix" wins by 34,631.20.
    It still wins if fatigue is 25% lower, the furthest tested.
    It still wins if fatigue is 25% higher, the furthest tested.
    "Best mix" is dependable: it leads in every fatigue test, from 75% to 125% of assumed.
    It was chosen on these same people, which can flatter it. Try other seeds.
    """)
}

// The patron opts out at their first appeal, and gives one time in five. With this seed they do,
// which is a lead of 2.5 standard deviations.
test "a lead is close if one patron's luck often undoes it" with scenarios {
  patron = Group {
    ..givers("Patron", 1, gift: 10_000, rates: (0.2, 0.2), fatigue: 0.01),
    opt_out: 1.0,
  }

  var plan = plan_of([patron], [december(), appeals("Never", [])], seed: 7)
  plan.assumptions.spread = 0.0
  expect_output("", plan, """
    Ten years of 1 invented supporters (seed 7)

    INCOME       Raised  Mailing cost  Net income  Net in year 1  Net in year 10
    December  10,000.00          0.85    9,999.15       9,999.15            0.00
    Never          0.00          0.00        0.00           0.00            0.00

    SUPPORTERS  Remaining  Monthly  Lapsed  Opted out  Worn out  Contacts  Held back
    December            0        0       1          1         1         1          0
    Never               0        0       1          0         0         0          0
    People are counted at the end of year 10. Remaining: not lapsed, so it includes Monthly.
    Worn out: opted out, or under half their first interest in any month of year 10.
    Held back: contacts that a cap stopped.

    NET INCOME BY FATIGUE  December  Never            Leader
    50% of assumed         9,999.15   0.00  December (close)
    As assumed             9,999.15   0.00  December (close)
    200% of assumed        9,999.15   0.00  December (close)
    Close: the lead is small enough to be luck, so another seed could change it.

    VERDICT
    With fatigue as assumed, "December" wins by 9,999.15, which could be luck.
    It still wins if fatigue is 50% lower, the furthest tested.
    It still wins if fatigue is 100% higher, the furthest tested.
    "December" leads in every fatigue test, from 50% to 200% of assumed.
    No calendar is dependable, though, since a lead marked close could be luck.
    """)
}
