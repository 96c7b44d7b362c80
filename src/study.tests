import ./plan { Group, Money }
import ./samples { appeals, quiet_group, quiet_plan }

fn study_of(percents: [Percent], run: pure fn(Percent) -> Scores) -> Study {
  Study.new(percents, true, run)
}

// The first calendar loses 1 for each percent of fatigue, and the second always nets 0.
fn crossing_at(tie: Int, percent: Percent) -> Scores {
  Scores { nets: [Money.units(100 * (tie - percent)), 0] }
}

test "each assumption is tried once and in order, along with the plan's own" {
  study = study_of([200, 50, 200], percent => crossing_at(500, percent))
  expect study.trials.map(trial => trial.percent) == [50, 100, 200]
  expect study.assumed().scores.nets == [400, 0]
}

test "a calendar that leads everywhere is dependable" {
  expect study_of([50, 200], percent => crossing_at(201, percent)).dependable == 0
  expect study_of([50, 200], percent => crossing_at(49, percent)).dependable == 1
}

test "one loss or one tie is enough to rule it out" {
  tie = each(50, 51, 100, 199, 200)
  expect study_of([50, 200], percent => crossing_at(tie, percent)).dependable is none
}

test "a loss between two leads rules it out too" {
  study =
    study_of([150, 200], percent => crossing_at(if percent == 150 { 0 } else { 500 }, percent))
  expect study.dependable is none
}

fn ends(point: TippingPoint?) -> (Int, Int)? {
  point.map(found => (found.held.percent, found.lost.percent))
}

test "the tipping point is found to the percent, on the side where it lies" {
  tie = each(0..=401)
  study = study_of([0, 50, 200, 400], percent => crossing_at(tie, percent))
  expect ends(study.if_lower) == if tie < 100 { (tie + 1, tie) } else { none }
  expect ends(study.if_higher) == if 100 < tie <= 400 { (tie - 1, tie) } else { none }
}

test "a winner can lose on both sides, and the nearer loss counts" {
  study = study_of([10, 50, 150, 300, 400], percent => {
    Scores { nets: [if 80 <= percent <= 130 or percent == 300 { 1 } else { -1 }, 0] }
  })

  expect ends(study.if_lower) == (80, 79)
  expect ends(study.if_higher) == (130, 131)
}

test "a lead that could be luck isn't dependable" {
  close_at = each(50, 100, 200)
  study = study_of([50, 200], percent => Scores { nets: [1, 0], is_close: percent == close_at })
  expect constant_leader(study.trials) == 0 and study.dependable is none
}

test "a clear lead is dependable only if the fatigue isn't exactly 0" {
  (fatigue, dependable) = each((0.0, none), (-0.0, none), (1e-300, some(1)), (0.1, some(1)))
  group = Group { ..quiet_group(), supporters: 20, response: 1.0, fatigue }
  calendars = [appeals("Silent", []), appeals("Yearly", [12])]
  study = study_plan(Plan { ..quiet_plan(group), calendars })
  expect constant_leader(study.trials) == 1 and study.dependable == dependable
}
