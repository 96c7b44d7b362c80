import server/scenarios
import ./command { expect_output }
import ./comparison { compare_calendars }
import ./luck { Luck }
import ./plan { Group, as_assumed }
import ./samples { appeals, every_month, givers, plan_of, quiet_group, quiet_plan }
import ./simulation { simulate_plan }

// Each person has an even chance of giving 50 to each of ten appeals.
fn coin_tossers(sizes: [Int]) -> Plan {
  groups = sizes.map(supporters => {
    Group { ..quiet_group(), supporters, response: 0.5, lapsed_response: 0.5 }
  })

  calendars = [appeals("None", []), appeals("Yearly", [12])]
  Plan { ..quiet_plan(quiet_group()), groups, calendars }
}

// What each of these people gives to the ten appeals, in cents, read straight from their dice.
fn gifts_of(first_id: Int, people: Int) -> List<Int> {
  List.filled_by(people, at => {
    luck = Luck.new(1, first_id + at)
    5000 * List.filled_by(10, year => luck.roll(:gives, 12 * year + 11)).count(roll => roll < 0.5)
  })
}

// The variance of the total from this many supporters, if they differ as these gifts do.
fn variance_of_total(supporters: Int, gifts: [Int]) -> F64 {
  mean = F64(gifts.sum()) / F64(gifts.size)
  F64(supporters) * gifts.sum(gift => (F64(gift) - mean).powi(2)) / F64(gifts.size - 1)
}

// Whether two standard deviations are the same for both, to the cent.
fn has_variance(variances: Variances, variance: F64) -> Bool {
  (2.0 * variances.deviation(1, 0)).floor() == (2.0 * variance.sqrt()).floor()
}

// Whether a deviation is within a fifth of what theory says for this many of those people.
fn is_deviation_of(variances: Variances, people: Int) -> Bool {
  0.8 <= variances.deviation(1, 0) / (5000.0 * (F64(people) * 10.0 / 4.0).sqrt()) < 1.2
}

test "a handful counts exactly once, by its own people and a hundred reruns together" {
  supporters = each(1, 2, 3, 4)
  plan = coin_tossers([supporters])
  reruns = rerun_groups(plan, as_assumed).variances
  expect has_variance(reruns, variance_of_total(supporters, gifts_of(0, 101 * supporters)))
  expect is_deviation_of(reruns, supporters)
  expect has_variance(simulate_plan(plan, as_assumed).survey.variances, 0.0)
}

test "a group of up to 4,000 counts exactly once, however often it's rerun" {
  (supporters, count) = each((5, 8), (1000, 8), (1001, 4), (2000, 4), (2001, 2), (4000, 2))
  plan = coin_tossers([supporters])
  by_run = List.filled_by(1 + count, run => {
    variance_of_total(supporters, gifts_of(run * supporters, supporters))
  })

  reruns = rerun_groups(plan, as_assumed).variances
  expect has_variance(reruns, by_run[1..].sum() / F64(count))
    and is_deviation_of(reruns, supporters)
  expect has_variance(simulate_plan(plan, as_assumed).survey.variances, by_run[0])
}

test "a larger group counts exactly once too, and isn't rerun" {
  plan = coin_tossers([4001])
  expect rerun_groups(plan, as_assumed) == Reruns.new(2)
  own = simulate_plan(plan, as_assumed).survey.variances
  expect has_variance(own, variance_of_total(4001, gifts_of(0, 4001)))
}

test "groups of every size count once in the whole, with their own people and their reruns" {
  plan = coin_tossers(List.filled(1000, 4) + [4001, 2000, 2001])
  expect is_deviation_of(simulate_plan(plan, as_assumed).survey.variances, 8002)

  // The limit of luck for all 12,002 people should be 17,322.
  noise = compare_calendars(plan, as_assumed).noise
  expect noise.could_explain(1, 0, 13_858) and not noise.could_explain(1, 0, 20_786)
}

test "the handfuls share 8,000 new people, but each is rerun 8 to 100 times" {
  (count, reruns) = each((1, 100), (20, 100), (21, 95), (250, 8), (1000, 8))
  expect handful_rerun_count(coin_tossers(List.filled(count, 4) + [5])) == reruns
}

// Each group is the only one of its size, so no sum of floats depends on its order. The total
// starts from the handful, which alone has runs to keep.
test "a group's reruns are the ones that it has in the whole plan, whatever the others' sizes" {
  plan = coin_tossers([4001, 3, each(5, 1001, 2001)])
  var total = rerun_groups(plan, 100, Scope { group: 1 })
  for group in [0, 2] { total.add(rerun_groups(plan, 100, Scope { group })) }
  expect total == rerun_groups(plan, 100) and total.variances != Variances.new(2)
}

test "groups that are rerun four times, twice and never are judged together" with scenarios {
  set_time_limit(120s)
  groups = [
    givers("Postal", 4001, gift: 35, rates: (0.07, 0.025), fatigue: 0.05),
    givers("Online", 2001, gift: 20, rates: (0.1, 0.03), fatigue: 0.08),
    givers("Events", 1001, gift: 50, rates: (0.05, 0.02), fatigue: 0.05),
  ]
  plan = plan_of(groups, [appeals("Twice", [6, 12]), appeals("December", [12])])
  expect_output("", Plan { ..plan, seed: 2, fatigue_tests: [300, 500] }, """
    Ten years of 7,003 invented supporters (seed 2)

    INCOME        Raised  Mailing cost  Net income  Net in year 1  Net in year 10
    Twice     125,438.64    119,051.00    6,387.64      12,529.12       -1,497.72
    December   61,121.64     59,525.50    1,596.14       5,324.98         -139.03

    SUPPORTERS  Remaining  Monthly  Lapsed  Opted out  Worn out  Contacts  Held back
    Twice             600        0   6,403          0         0   140,060          0
    December          335        0   6,668          0         0    70,030          0
    People are counted at the end of year 10. Remaining: not lapsed, so it includes Monthly.
    Worn out: opted out, or under half their first interest in any month of year 10.
    Held back: contacts that a cap stopped.

    NET INCOME BY FATIGUE       Twice    December    Leader
    As assumed               6,387.64    1,596.14     Twice
    300% of assumed        -23,898.53   -6,759.50  December
    500% of assumed        -42,285.02  -12,545.82  December

    VERDICT
    With fatigue as assumed, "Twice" wins by 4,791.50.
    No lower fatigue was tested.
    If fatigue is 35% higher (135% of assumed), "December" wins instead.
    Take these as rough: with another seed, or at an untried percentage, the winner may change sooner.
    No calendar is dependable: none leads in every fatigue test, from 100% to 500% of assumed.
    """)
}

test "so are handfuls with too many people for a hundred reruns" with scenarios {
  groups = List.filled_by(21, at => {
    givers("Family {at + 1}", 4, gift: 200, rates: (0.25, 0.1), fatigue: 0.05 + 0.01 * F64(at))
  })

  plan = plan_of(groups, [appeals("Every month", every_month), appeals("Quarterly", [3, 6, 9, 12])])
  expect_output("--mix", Plan { ..plan, fatigue_tests: [50] }, """
    NET INCOME BY GROUP  Every month  Quarterly         Send
    Family 1               10,331.94   4,545.95  Every month
    Family 2                9,990.27   4,362.37  Every month
    Family 3                7,373.41   2,053.78  Every month
    Family 4                8,733.20   3,630.83  Every month
    Family 5                9,712.02   4,702.96  Every month
    Family 6                7,452.04   4,729.00  Every month
    Family 7                5,668.10   1,832.66  Every month
    Family 8                5,824.30   1,780.76  Every month
    Family 9                5,971.70   4,388.14  Every month
    Family 10               6,424.40   3,132.81  Every month
    Family 11               5,884.14   2,363.29  Every month
    Family 12               5,467.54   4,606.13  Every month
    Family 13               2,809.67   1,034.92  Every month
    Family 14               4,002.78   4,210.80  Every month
    Family 15               3,324.10   2,883.45  Every month
    Family 16               6,707.82   3,825.33  Every month
    Family 17               2,819.24   1,687.52  Every month
    Family 18               1,576.18   1,778.32  Every month
    Family 19               3,736.95   2,511.42  Every month
    Family 20               2,024.74   1,712.47  Every month
    Family 21               3,104.56   1,316.53  Every month
    Each group keeps "Every month" unless another calendar beats it there by more than luck.
    No group switches, so there is no mix to test.

    Ten years of 84 invented supporters (seed 1)

    INCOME           Raised  Mailing cost  Net income  Net in year 1  Net in year 10
    Every month  127,507.10      8,568.00  118,939.10      34,891.91        7,896.63
    Quarterly     65,945.44      2,856.00   63,089.44      13,866.65        3,977.04

    SUPPORTERS   Remaining  Monthly  Lapsed  Opted out  Worn out  Contacts  Held back
    Every month         39        0      45          0        83    10,080          0
    Quarterly           25        0      59          0        64     3,360          0
    People are counted at the end of year 10. Remaining: not lapsed, so it includes Monthly.
    Worn out: opted out, or under half their first interest in any month of year 10.
    Held back: contacts that a cap stopped.

    NET INCOME BY FATIGUE  Every month  Quarterly       Leader
    50% of assumed          214,126.02  93,034.11  Every month
    As assumed              118,939.10  63,089.44  Every month

    VERDICT
    With fatigue as assumed, "Every month" wins by 55,849.66.
    It still wins if fatigue is 50% lower, the furthest tested.
    No higher fatigue was tested.
    "Every month" is dependable: it leads in every fatigue test, from 50% to 100% of assumed.
    """)
}
