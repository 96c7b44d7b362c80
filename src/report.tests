import ./plan { Group }
import ./samples { appeals, quiet_group, quiet_plan }
import ./scope { whole_plan }

// The verdict on calendars A and B, where `run` gives their scores.
fn verdict_on(percents: [Percent], run: pure fn(Percent) -> Scores) -> List<Text> {
  group = Group { ..quiet_group(), fatigue: 0.1 }
  plan = Plan { ..quiet_plan(group), calendars: [appeals("A", []), appeals("B", [])] }
  verdict(plan, whole_plan, Study.new(percents, whole_plan.has_fatigue(plan), run))
}

test "a dependable winner" {
  expect verdict_on([50, 300], _ => Scores { nets: [-5, 1200] }) == [
    "VERDICT",
    `With fatigue as assumed, "B" wins by 1,205.00.`,
    "It still wins if fatigue is 50% lower, the furthest tested.",
    "It still wins if fatigue is 200% higher, the furthest tested.",
    `"B" is dependable: it leads in every fatigue test, from 50% to 300% of assumed.`,
  ]
}

test "a winner that could be lucky" {
  expect verdict_on([50], _ => Scores { nets: [2, 1], is_close: true }) == [
    "VERDICT",
    `With fatigue as assumed, "A" wins by 1.00, which could be luck.`,
    "It still wins if fatigue is 50% lower, the furthest tested.",
    "No higher fatigue was tested.",
    `"A" leads in every fatigue test, from 50% to 100% of assumed.`,
    "No calendar is dependable, though, since a lead marked close could be luck.",
  ]
}

test "a winner that's beaten on one side and tied on the other" {
  lines = verdict_on([0, 200], percent => {
    Scores { nets: [if percent <= 60 { -1 } else if percent < 130 { 1 } else { 0 }, 0] }
  })

  expect lines[2..] == [
    `If fatigue is 40% lower (60% of assumed), "B" wins instead.`,
    "If fatigue is 30% higher (130% of assumed), the top calendars tie.",
    "Take these as rough: with another seed, or at an untried percentage, the winner may change sooner.",
    "No calendar is dependable: none leads in every fatigue test, from 0% to 200% of assumed.",
  ]
}

test "no winner" {
  expect verdict_on([200], _ => Scores { nets: [1, 1] }) == [
    "VERDICT",
    "With fatigue as assumed, the top calendars tie.",
    "No calendar is dependable: none leads in every fatigue test, from 100% to 200% of assumed.",
  ]
}
