// Prospects, who could give but seldom do, and the rule for a gift that never came.
import server/scenarios
import ./command { expect_output }
import ./mix { choose_mix }
import ./plan { Amount, Calendar, Group, Money, Plan, as_assumed }
import ./samples { appeals, givers, plan_of, quiet_group, quiet_plan, sending }
import ./scope { Scope }
import ./study { constant_leader, scores_under, study_plan }

// Prospects whom it costs 10 each to ask, and who are all but sure not to give.
fn long_shots(supporters: Int, gift: Money) -> Plan {
  group = Group { ..quiet_group(), supporters, gift, lapsed_response: 1e-12 }
  Plan { ..quiet_plan(group), calendars: [appeals("Never", []), appeals("Yearly", [12])] }
}

test "not asking is close if one gift would pay for the asking, however rare it is" {
  supporters = each(1, 4, 5, 33, 4001)
  is_worth_it = each(true, false)
  var plan =
    long_shots(supporters, Money.units(1000 * supporters - if is_worth_it { 0 } else { 1 }))
  expect scores_under(plan, as_assumed).is_close == is_worth_it

  // Donors who always give make asking the mix's start, and their gift is no prospect's.
  plan.groups.insert(0, givers("Donors", 3, gift: 1_000_000, rates: (1.0, 1.0), fatigue: 0.0))
  expect scores_under(plan, as_assumed, Scope { group: 1 }).is_close == is_worth_it
  expect choose_mix(plan).chosen == [1, if is_worth_it { 1 } else { 0 }]
}

test "but not if they couldn't have given, or their cap let no more appeals through" {
  var plan = long_shots(5, 1000)
  plan.groups[0].lapsed_response = 0.0
  expect not scores_under(plan, as_assumed).is_close

  // Both send one appeal a year, and the rival loses by paying for its thank-yous.
  plan = long_shots(5, 1000)
  plan.yearly_cap = 2
  plan.calendars = [appeals("Once", [2]), appeals("Twice", [2, 3])]
  plan.calendars[1].mailings.push(sending(:thank_you, [1]))
  scores = scores_under(plan, as_assumed)
  expect scores.nets == [-50, -75] and not scores.is_close
}

test "a monthly payment isn't a gift from an appeal, and two groups' gifts don't add up" {
  var plan = long_shots(5, 50)
  plan.groups[0] = Group { ..plan.groups[0], starts_as: :monthly, response: 1e-12 }
  expect scores_under(plan, as_assumed).is_close
  plan.groups.push(copy plan.groups[0])
  expect not scores_under(plan, as_assumed).is_close
}

// Fifty prospects give about one gift of 20,000 in ten years, and asking them costs 500. With this
// seed, as with over a third of them, nobody happens to give.
test "not asking isn't dependable just because a rare large gift didn't come" {
  prospects = Group {
    ..quiet_group(),
    supporters: 50,
    gift: 20_000,
    response: 0.002,
    lapsed_response: 0.002,
    fatigue: 0.01,
  }

  calendars = [appeals("Silent", []), appeals("Yearly", [12])]
  study = study_plan(Plan { ..quiet_plan(prospects), seed: 2, calendars })
  expect study.assumed().scores.nets == [0, -500]
  expect constant_leader(study.trials) == 0 and study.dependable is none
}

fn december() -> Calendar { appeals("December", [12]) }

fn prospects(gift: Amount) -> Group {
  givers("Prospects", 20, gift, rates: (0.0005, 0.0005), fatigue: 0.001)
}

// With this seed, no prospect gives.
fn december_or_never(groups: [Group]) -> Plan {
  plan_of(groups, [december(), appeals("Never", [])], seed: 4)
}

test "never asking isn't dependable just because no prospect gave" with scenarios {
  expect_output("", december_or_never([prospects(100_000)]), """
    Ten years of 20 invented supporters (seed 4)

    INCOME    Raised  Mailing cost  Net income  Net in year 1  Net in year 10
    December    0.00        170.00     -170.00         -17.00          -17.00
    Never       0.00          0.00        0.00           0.00            0.00

    SUPPORTERS  Remaining  Monthly  Lapsed  Opted out  Worn out  Contacts  Held back
    December            0        0      20          0         0       200          0
    Never               0        0      20          0         0         0          0
    People are counted at the end of year 10. Remaining: not lapsed, so it includes Monthly.
    Worn out: opted out, or under half their first interest in any month of year 10.
    Held back: contacts that a cap stopped.

    NET INCOME BY FATIGUE  December  Never         Leader
    50% of assumed          -170.00   0.00  Never (close)
    As assumed              -170.00   0.00  Never (close)
    200% of assumed         -170.00   0.00  Never (close)
    Close: the lead is small enough to be luck, so another seed could change it.

    VERDICT
    With fatigue as assumed, "Never" wins by 170.00, which could be luck.
    It still wins if fatigue is 50% lower, the furthest tested.
    It still wins if fatigue is 100% higher, the furthest tested.
    "Never" leads in every fatigue test, from 50% to 200% of assumed.
    No calendar is dependable, though, since a lead marked close could be luck.
    """)
}

test "a mix keeps asking them, but drops a list that one gift wouldn't pay for" with scenarios {
  old_list = givers("Old list", 40, gift: 15, rates: (0.0002, 0.0002), fatigue: 0.05)
  groups = [
    prospects(10_000),
    givers("Donors", 300, gift: 60, rates: (0.3, 0.2), fatigue: 0.05),
    Group { ..old_list, starts_as: :lapsed },
  ]
  expect_output("--mix", december_or_never(groups), """
    NET INCOME BY GROUP   December  Never      Send
    Prospects              -170.00   0.00  December
    Donors               35,921.38   0.00  December
    Old list               -340.00   0.00     Never
    Each group keeps "December" unless another calendar beats it there by more than luck.

    Ten years of 360 invented supporters (seed 4)

    INCOME       Raised  Mailing cost  Net income  Net in year 1  Net in year 10
    December  38,471.38      3,060.00   35,411.38       3,861.61        3,511.46
    Never          0.00          0.00        0.00           0.00            0.00
    Best mix  38,471.38      2,720.00   35,751.38       3,895.61        3,545.46

    SUPPORTERS  Remaining  Monthly  Lapsed  Opted out  Worn out  Contacts  Held back
    December          110        0     250          0         0     3,600          0
    Never               0        0     360          0         0         0          0
    Best mix          110        0     250          0         0     3,200          0
    People are counted at the end of year 10. Remaining: not lapsed, so it includes Monthly.
    Worn out: opted out, or under half their first interest in any month of year 10.
    Held back: contacts that a cap stopped.

    NET INCOME BY FATIGUE   December  Never   Best mix    Leader
    50% of assumed         37,637.54   0.00  37,977.54  Best mix
    As assumed             35,411.38   0.00  35,751.38  Best mix
    200% of assumed        32,245.20   0.00  32,585.20  Best mix

    VERDICT
    With fatigue as assumed, "Best mix" wins by 340.00.
    It still wins if fatigue is 50% lower, the furthest tested.
    It still wins if fatigue is 100% higher, the furthest tested.
    "Best mix" is dependable: it leads in every fatigue test, from 50% to 200% of assumed.
    It was chosen on these same people, which can flatter it. Try other seeds.
    """)
}

// Either group's gift would pay for asking it, but wouldn't pay for asking both.
test "gifts that never came don't add up across groups" with scenarios {
  north = givers("North", 10, gift: 100, rates: (0.00001, 0.00001), fatigue: 0.01)
  groups = [north, Group { ..north, name: "South" }]
  expect_output("", plan_of(groups, [december(), appeals("Never", [])]), """
    Ten years of 20 invented supporters (seed 1)

    INCOME    Raised  Mailing cost  Net income  Net in year 1  Net in year 10
    December    0.00        170.00     -170.00         -17.00          -17.00
    Never       0.00          0.00        0.00           0.00            0.00

    SUPPORTERS  Remaining  Monthly  Lapsed  Opted out  Worn out  Contacts  Held back
    December            0        0      20          0         0       200          0
    Never               0        0      20          0         0         0          0
    People are counted at the end of year 10. Remaining: not lapsed, so it includes Monthly.
    Worn out: opted out, or under half their first interest in any month of year 10.
    Held back: contacts that a cap stopped.

    NET INCOME BY FATIGUE  December  Never  Leader
    50% of assumed          -170.00   0.00   Never
    As assumed              -170.00   0.00   Never
    200% of assumed         -170.00   0.00   Never

    VERDICT
    With fatigue as assumed, "Never" wins by 170.00.
    It still wins if fatigue is 50% lower, the furthest tested.
    It still wins if fatigue is 100% higher, the furthest tested.
    "Never" is dependable: it leads in every fatigue test, from 50% to 200% of assumed.
    """)
}
