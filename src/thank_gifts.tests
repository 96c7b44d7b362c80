// Whole outputs from the real main, for calendars that thank each yes.
import json
import server/scenarios { CommandResult }
import ./command { expect_output, printed, run, run_on_source }
import ./plan { Assumptions, Calendar, Group, Mailing, Plan }
import ./samples { plan_of, sending }

const busy_december_csv: [u8] = embed "../test/busy-december.csv"
const card_failed_csv: [u8] = embed "../test/card-failed.csv"

const no_surprises = Assumptions { warmth: 0.0, spread: 0.0, cancel: 0.0, payment_failure: 0.0 }

fn donors(name: Str, supporters: Int) -> Group {
  Group {
    name,
    supporters,
    gift: 40,
    monthly_gift: 12,
    response: 0.2,
    lapsed_response: 0.06,
    monthly_response: 0.05,
    opt_out: 0.0,
    fatigue: 0.05,
  }
}

fn without_and_with_thanks(name: Str, mailings: [Mailing]) -> List<Calendar> {
  [
    Calendar { name, mailings },
    Calendar { name: "{name} with thanks", mailings, thank_gifts: true },
  ]
}

fn year_end() -> List<Calendar> {
  without_and_with_thanks("Year end", [sending(:appeal, [12])])
}

fn sure_givers() -> Plan {
  group = Group {
    ..donors("Sure givers", 10),
    gift: 20,
    response: 1.0,
    lapsed_response: 1.0,
    fatigue: 0.0,
  }

  plan_of([group], year_end(), assumptions: no_surprises)
}

test "each gift adds a contact and its cost" with scenarios {
  expect_output("", sure_givers(), """
    Ten years of 10 invented supporters (seed 1)

    INCOME                  Raised  Mailing cost  Net income  Net in year 1  Net in year 10
    Year end              2,000.00         85.00    1,915.00         191.50          191.50
    Year end with thanks  2,000.00        145.00    1,855.00         185.50          185.50

    SUPPORTERS            Remaining  Monthly  Lapsed  Opted out  Worn out  Contacts  Held back
    Year end                     10        0       0          0         0       100          0
    Year end with thanks         10        0       0          0         0       200          0
    People are counted at the end of year 10. Remaining: not lapsed, so it includes Monthly.
    Worn out: opted out, or under half their first interest in any month of year 10.
    Held back: contacts that a cap stopped.

    NET INCOME BY FATIGUE  Year end  Year end with thanks    Leader
    50% of assumed         1,915.00              1,855.00  Year end
    As assumed             1,915.00              1,855.00  Year end
    200% of assumed        1,915.00              1,855.00  Year end

    VERDICT
    With fatigue as assumed, "Year end" wins by 60.00.
    No calendar is dependable: every group's fatigue is 0, so the tests vary nothing.
    """)
}

test "a sign-up is thanked, and its payments aren't" with scenarios {
  group = Group { ..donors("Ready to sign", 10), monthly_response: 1.0, fatigue: 0.0 }
  calendars = without_and_with_thanks("Spring ask", [sending(:monthly_ask, [5])])
  plan = plan_of([group], calendars, assumptions: no_surprises)
  expect_output("", plan, """
    Ten years of 10 invented supporters (seed 1)

    INCOME                     Raised  Mailing cost  Net income  Net in year 1  Net in year 10
    Spring ask              13,800.00         14.00   13,786.00         826.00        1,440.00
    Spring ask with thanks  13,800.00         20.00   13,780.00         820.00        1,440.00

    SUPPORTERS              Remaining  Monthly  Lapsed  Opted out  Worn out  Contacts  Held back
    Spring ask                     10       10       0          0         0        10          0
    Spring ask with thanks         10       10       0          0         0        20          0
    People are counted at the end of year 10. Remaining: not lapsed, so it includes Monthly.
    Worn out: opted out, or under half their first interest in any month of year 10.
    Held back: contacts that a cap stopped.

    NET INCOME BY FATIGUE  Spring ask  Spring ask with thanks      Leader
    50% of assumed          13,786.00               13,780.00  Spring ask
    As assumed              13,786.00               13,780.00  Spring ask
    200% of assumed         13,786.00               13,780.00  Spring ask

    VERDICT
    With fatigue as assumed, "Spring ask" wins by 6.00.
    No calendar is dependable: every group's fatigue is 0, so the tests vary nothing.
    """)
}

test "fixing a failed payment isn't thanked" with scenarios {
  group = Group {
    ..donors("Monthly givers", 30),
    starts_as: :monthly,
    response: 0.0,
    lapsed_response: 0.0,
  }

  plan = plan_of([group], year_end(), seed: 4, assumptions: Assumptions { payment_failure: 0.2 })
  expect_output("", plan, """
    Ten years of 30 invented supporters (seed 4)

    INCOME                  Raised  Mailing cost  Net income  Net in year 1  Net in year 10
    Year end              5,152.25        349.00    4,803.25       2,419.86          -25.50
    Year end with thanks  5,152.25        349.00    4,803.25       2,419.86          -25.50

    SUPPORTERS            Remaining  Monthly  Lapsed  Opted out  Worn out  Contacts  Held back
    Year end                      0        0      30          0         0       394          0
    Year end with thanks          0        0      30          0         0       394          0
    People are counted at the end of year 10. Remaining: not lapsed, so it includes Monthly.
    Worn out: opted out, or under half their first interest in any month of year 10.
    Held back: contacts that a cap stopped.

    NET INCOME BY FATIGUE  Year end  Year end with thanks  Leader
    50% of assumed         5,040.45              5,040.45   (tie)
    As assumed             4,803.25              4,803.25   (tie)
    200% of assumed        4,764.10              4,764.10   (tie)

    VERDICT
    With fatigue as assumed, the top calendars tie.
    No calendar is dependable: none leads in every fatigue test, from 50% to 200% of assumed.
    """)
}

test "thanks at once are compared with none, and with thanks in a fixed month" with scenarios {
  groups = [
    Group { ..donors("New donors", 60), response: 0.1, lapsed_response: 0.03, fatigue: 0.07 },
    Group { ..donors("Loyal donors", 40), gift: 60 },
    Group { ..donors("Monthly givers", 20), starts_as: :monthly, response: 0.1 },
  ]
  asks: List<Mailing> = [sending(:appeal, [3, 6, 9, 12]), sending(:monthly_ask, [5])]
  january = Mailing { send: :thank_you, months: [1], to: [:one_time, :monthly] }
  calendars = [
    Calendar { name: "Quarterly", mailings: asks },
    Calendar { name: "Thanks in January", mailings: asks + [january] },
    Calendar { name: "Thanks at once", mailings: asks, thank_gifts: true },
  ]
  plan = plan_of(groups, calendars, seed: 7)
  expect_output("", plan, """
    Ten years of 120 invented supporters (seed 7)

    INCOME                Raised  Mailing cost  Net income  Net in year 1  Net in year 10
    Quarterly          28,409.73      4,716.20   23,693.53       3,979.70        1,067.49
    Thanks in January  30,304.34      5,059.20   25,245.14       3,908.90        1,419.52
    Thanks at once     28,832.80      4,905.40   23,927.40       3,949.70        1,151.75

    SUPPORTERS         Remaining  Monthly  Lapsed  Opted out  Worn out  Contacts  Held back
    Quarterly                 27        5      93          0        26     5,261          0
    Thanks in January         29        6      91          0        23     5,828          0
    Thanks at once            28        5      92          0        24     5,577          0
    People are counted at the end of year 10. Remaining: not lapsed, so it includes Monthly.
    Worn out: opted out, or under half their first interest in any month of year 10.
    Held back: contacts that a cap stopped.

    NET INCOME BY FATIGUE  Quarterly  Thanks in January  Thanks at once                     Leader
    50% of assumed         32,244.80          34,048.83       33,317.59  Thanks in January (close)
    As assumed             23,693.53          25,245.14       23,927.40  Thanks in January (close)
    200% of assumed        15,982.69          18,120.94       17,982.21  Thanks in January (close)
    Close: the lead is small enough to be luck, so another seed could change it.

    VERDICT
    With fatigue as assumed, "Thanks in January" wins by 1,317.74, which could be luck.
    It still wins if fatigue is 50% lower, the furthest tested.
    It still wins if fatigue is 100% higher, the furthest tested.
    "Thanks in January" leads in every fatigue test, from 50% to 200% of assumed.
    No calendar is dependable, though, since a lead marked close could be luck.
    """)
}

test "the CSV counts thanks in their month, even several for one person" with scenarios {
  group = Group {
    ..donors("Keen", 12),
    response: 0.5,
    lapsed_response: 0.3,
    monthly_response: 0.2,
    fatigue: 0.12,
  }

  calendars = without_and_with_thanks("Busy December", [
    sending(:appeal, [12, 12]),
    sending(:monthly_ask, [12]),
    sending(:thank_you, [12]),
    sending(:appeal, [6]),
  ])
  plan = plan_of([group], calendars, seed: 3, assumptions: Assumptions { warmth: 0.25 })
  expect printed("--csv", plan) == busy_december_csv.utf8_lossy()
}

test "a lapsed supporter's gift is thanked" with scenarios {
  lapsed = Group { ..donors("Lapsed", 40), starts_as: :lapsed, lapsed_response: 0.15 }
  calendars = without_and_with_thanks("Twice a year", [sending(:appeal, [4, 11])])
  groups = [donors("Loyal donors", 15), lapsed]
  plan = plan_of(groups, calendars, seed: 2, assumptions: Assumptions { warmth: 0.15 })
  expect_output("--group Lapsed", plan, """
    Ten years of 40 invented supporters in "Lapsed" (seed 2)

    INCOME                      Raised  Mailing cost  Net income  Net in year 1  Net in year 10
    Twice a year              3,817.64        680.00    3,137.64         216.79          341.64
    Twice a year with thanks  4,115.05        740.60    3,374.45         255.02          388.64

    SUPPORTERS                Remaining  Monthly  Lapsed  Opted out  Worn out  Contacts  Held back
    Twice a year                     16        0      24          0         0       800          0
    Twice a year with thanks         17        0      23          0         0       901          0
    People are counted at the end of year 10. Remaining: not lapsed, so it includes Monthly.
    Worn out: opted out, or under half their first interest in any month of year 10.
    Held back: contacts that a cap stopped.

    NET INCOME BY FATIGUE  Twice a year  Twice a year with thanks                            Leader
    50% of assumed             3,660.73                  3,986.65  Twice a year with thanks (close)
    As assumed                 3,137.64                  3,374.45  Twice a year with thanks (close)
    200% of assumed            2,784.01                  2,949.58  Twice a year with thanks (close)
    Close: the lead is small enough to be luck, so another seed could change it.

    VERDICT
    With fatigue as assumed, "Twice a year with thanks" wins by 236.81, which could be luck.
    It still wins if fatigue is 50% lower, the furthest tested.
    It still wins if fatigue is 100% higher, the furthest tested.
    "Twice a year with thanks" leads in every fatigue test, from 50% to 200% of assumed.
    No calendar is dependable, though, since a lead marked close could be luck.
    """)
}

// Reminders, asks and thank-yous all compete for a few places under the cap.
fn tight_caps() -> Plan {
  keen = Group { ..donors("Donors", 20), response: 0.3, lapsed_response: 0.1 }
  groups = [
    Group { ..keen, monthly_gift: 10, opt_out: 0.004, fatigue: 0.06 },
    Group {
      ..keen,
      name: "Card failed",
      supporters: 25,
      starts_as: :payment_failed,
      gift: 30,
      monthly_gift: 15,
      opt_out: 0.01,
      yearly_cap: 4,
    },
  ]
  mailings: List<Mailing> = [sending(:appeal, [3, 6, 9, 12]), sending(:monthly_ask, [5])]
  calendars = [
    Calendar { name: "Quarterly", mailings },
    Calendar { name: "With thanks", mailings, thank_gifts: true },
  ]
  plan_of(groups, calendars, seed: 3, yearly_cap: 6, fatigue_tests: [25, 50])
}

test "under a tight cap, thanks hold more contacts back" with scenarios {
  expect_output("", tight_caps(), """
    Ten years of 45 invented supporters (seed 3)

    INCOME          Raised  Mailing cost  Net income  Net in year 1  Net in year 10
    Quarterly    23,649.55      1,398.95   22,250.60       5,051.10        1,188.41
    With thanks  25,369.49      1,464.60   23,904.89       4,988.02        1,183.41

    SUPPORTERS   Remaining  Monthly  Lapsed  Opted out  Worn out  Contacts  Held back
    Quarterly           24        4      21         20        21     1,570         97
    With thanks         23        4      22         19        19     1,678        283
    People are counted at the end of year 10. Remaining: not lapsed, so it includes Monthly.
    Worn out: opted out, or under half their first interest in any month of year 10.
    Held back: contacts that a cap stopped.

    NET INCOME BY FATIGUE  Quarterly  With thanks               Leader
    25% of assumed         28,120.35    29,214.03  With thanks (close)
    50% of assumed         26,493.21    26,691.99  With thanks (close)
    As assumed             22,250.60    23,904.89  With thanks (close)
    Close: the lead is small enough to be luck, so another seed could change it.

    VERDICT
    With fatigue as assumed, "With thanks" wins by 1,654.29, which could be luck.
    It still wins if fatigue is 75% lower, the furthest tested.
    No higher fatigue was tested.
    "With thanks" leads in every fatigue test, from 25% to 100% of assumed.
    No calendar is dependable, though, since a lead marked close could be luck.
    """)
}

test "a group whose payments have failed gets its reminders under that cap too" with scenarios {
  expect printed("--group 'card failed' --csv", tight_caps()) == card_failed_csv.utf8_lossy()
}

test "a calendar that thanks gifts still needs a name of its own" with scenarios {
  var plan = tight_caps()
  plan.calendars[1].name = "QUARTERLY "
  expect run("", plan) == CommandResult {
    exit_code: 1,
    stderr: "goodwill: plan.json: two calendars are named \"QUARTERLY\"\n",
  }
}

test "a thank_gifts that isn't true or false exits with 1" with scenarios {
  refusal = run_on_source("", json.encode(sure_givers()).replace("true", `"yes"`))
  expect refusal.exit_code == 1 and refusal.stdout == "" and refusal.stderr.contains("thank_gifts")
}
