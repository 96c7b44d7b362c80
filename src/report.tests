import server/scenarios
import ./command { expect_output }
import ./plan { Group }
import ./samples { appeals, givers, plan_of, quiet_group, quiet_plan }
import ./scope { whole_plan }

// The verdict on calendars A and B, where `run` gives their scores.
fn verdict_on(percents: [Percent], run: pure fn(Percent) -> Scores) -> List<Text> {
  group = Group { ..quiet_group(), fatigue: 0.1 }
  plan = Plan { ..quiet_plan(group), calendars: [appeals("A", []), appeals("B", [])] }
  verdict(plan, whole_plan, Study.new(percents, whole_plan.has_fatigue(plan), run))
}

test "a dependable winner" {
  expect verdict_on([50, 300], _ => Scores { nets: [-5, 1200] }) == [
    "VERDICT",
    `With fatigue as assumed, "B" wins by 1,205.00.`,
    "It still wins if fatigue is 50% lower, the furthest tested.",
    "It still wins if fatigue is 200% higher, the furthest tested.",
    `"B" is dependable: it leads in every fatigue test, from 50% to 300% of assumed.`,
  ]
}

test "a winner that could be lucky" {
  expect verdict_on([50], _ => Scores { nets: [2, 1], is_close: true }) == [
    "VERDICT",
    `With fatigue as assumed, "A" wins by 1.00, which could be luck.`,
    "It still wins if fatigue is 50% lower, the furthest tested.",
    "No higher fatigue was tested.",
    `"A" leads in every fatigue test, from 50% to 100% of assumed.`,
    "No calendar is dependable, though, since a lead marked close could be luck.",
  ]
}

test "a winner that's beaten on one side and tied on the other" {
  lines = verdict_on([0, 200], percent => {
    Scores { nets: [if percent <= 60 { -1 } else if percent < 130 { 1 } else { 0 }, 0] }
  })

  expect lines[2..] == [
    `If fatigue is 40% lower (60% of assumed), "B" wins instead.`,
    "If fatigue is 30% higher (130% of assumed), the top calendars tie.",
    "Take these as rough: with another seed, or at an untried percentage, the winner may change sooner.",
    "No calendar is dependable: none leads in every fatigue test, from 0% to 200% of assumed.",
  ]
}

test "no winner" {
  expect verdict_on([200], _ => Scores { nets: [1, 1] }) == [
    "VERDICT",
    "With fatigue as assumed, the top calendars tie.",
    "No calendar is dependable: none leads in every fatigue test, from 100% to 200% of assumed.",
  ]
}

test "an appeal in January wears out as many as one in December" with scenarios {
  groups = [givers("Donors", 500, gift: 35, rates: (0.07, 0.025), fatigue: 0.2)]
  expect_output("", plan_of(groups, [appeals("December", [12]), appeals("January", [1])]), """
    Ten years of 500 invented supporters (seed 1)

    INCOME      Raised  Mailing cost  Net income  Net in year 1  Net in year 10
    December  3,974.88      4,250.00     -275.12         110.81         -250.67
    January   4,842.35      4,250.00      592.35         835.84         -170.38

    SUPPORTERS  Remaining  Monthly  Lapsed  Opted out  Worn out  Contacts  Held back
    December           12        0     488          0       154     5,000          0
    January            19        0     481          0       154     5,000          0
    People are counted at the end of year 10. Remaining: not lapsed, so it includes Monthly.
    Worn out: opted out, or under half their first interest in any month of year 10.
    Held back: contacts that a cap stopped.

    NET INCOME BY FATIGUE  December   January           Leader
    50% of assumed           296.00  1,295.08  January (close)
    As assumed              -275.12    592.35  January (close)
    200% of assumed         -959.91   -403.26  January (close)
    Close: the lead is small enough to be luck, so another seed could change it.

    VERDICT
    With fatigue as assumed, "January" wins by 867.47, which could be luck.
    It still wins if fatigue is 50% lower, the furthest tested.
    It still wins if fatigue is 100% higher, the furthest tested.
    "January" leads in every fatigue test, from 50% to 200% of assumed.
    No calendar is dependable, though, since a lead marked close could be luck.
    """)
}
