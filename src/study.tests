import random
import ./plan { Calendar, Group, Mailing, Money }
import ./samples { appeals, quiet_group, quiet_plan, sending }

fn study_of(percents: [Percent], run: pure fn(Percent) -> Scores) -> Study {
  Study.new(percents, true, run)
}

// The first calendar loses 1 for each percent of fatigue, and the second always nets 0.
fn crossing_at(tie: Int, percent: Percent) -> Scores {
  Scores { nets: [Money.units(100 * (tie - percent)), 0] }
}

test "each assumption is tried once and in order, along with the plan's own" {
  study = study_of([200, 50, 200], percent => crossing_at(500, percent))
  expect study.trials.map(trial => trial.percent) == [50, 100, 200]
  expect study.assumed().scores.nets == [400, 0]
}

test "a calendar that leads everywhere is dependable" {
  expect study_of([50, 200], percent => crossing_at(201, percent)).dependable == 0
  expect study_of([50, 200], percent => crossing_at(49, percent)).dependable == 1
}

test "one loss or one tie is enough to rule it out" {
  tie = each(50, 51, 100, 199, 200)
  expect study_of([50, 200], percent => crossing_at(tie, percent)).dependable is none
}

test "a loss between two leads rules it out too" {
  study =
    study_of([150, 200], percent => crossing_at(if percent == 150 { 0 } else { 500 }, percent))
  expect study.dependable is none
}

fn ends(point: TippingPoint?) -> (Int, Int)? {
  point.map(found => (found.held.percent, found.lost.percent))
}

test "the tipping point is found to the percent, on the side where it lies" {
  tie = each(0..=401)
  study = study_of([0, 50, 200, 400], percent => crossing_at(tie, percent))
  expect ends(study.if_lower) == if tie < 100 { (tie + 1, tie) } else { none }
  expect ends(study.if_higher) == if 100 < tie <= 400 { (tie - 1, tie) } else { none }
}

test "a winner can lose on both sides, and the nearer loss counts" {
  study = study_of([10, 50, 150, 300, 400], percent => {
    Scores { nets: [if 80 <= percent <= 130 or percent == 300 { 1 } else { -1 }, 0] }
  })

  expect ends(study.if_lower) == (80, 79)
  expect ends(study.if_higher) == (130, 131)
}

test "a lead that could be luck isn't dependable" {
  close_at = each(50, 100, 200)
  study = study_of([50, 200], percent => Scores { nets: [1, 0], is_close: percent == close_at })
  expect constant_leader(study.trials) == 0 and study.dependable is none
}

test "a clear lead is dependable only if the fatigue isn't exactly 0" {
  (fatigue, dependable) = each((0.0, none), (-0.0, none), (1e-300, some(1)), (0.1, some(1)))
  group = Group { ..quiet_group(), supporters: 20, response: 1.0, fatigue }
  calendars = [appeals("Silent", []), appeals("Yearly", [12])]
  study = study_plan(Plan { ..quiet_plan(group), calendars })
  expect constant_leader(study.trials) == 1 and study.dependable == dependable
}

// Fifty prospects give about one gift of 20,000 in ten years, and asking them costs 500. With this
// seed, as with over a third of them, nobody happens to give.
test "not asking isn't dependable just because a rare large gift didn't come" {
  prospects = Group {
    ..quiet_group(),
    supporters: 50,
    gift: 20_000,
    response: 0.002,
    lapsed_response: 0.002,
    fatigue: 0.01,
  }

  calendars = [appeals("Silent", []), appeals("Yearly", [12])]
  study = study_plan(Plan { ..quiet_plan(prospects), seed: 2, calendars })
  expect study.assumed().scores.nets == [0, -500]
  expect constant_leader(study.trials) == 0 and study.dependable is none
}

// Each thing that luck decides, and that can be both rare and worth a lot.
type Rarity = gift | sign_up | cancellation | unfixed_payment | opt_out

// A plan with two calendars. One has a small, steady advantage, which a single rare event among a
// group of major donors would outweigh. That event is expected 0.3 to 2 times in ten years.
fn plan_with(rarity: Rarity, major_donors: Int, edit rng: random.Rng) -> Plan {
  yearly_chance = (0.3 + 1.7 * rng.float()) / F64(major_donors) / 10.0
  large = Money.units(rng.between(200_000, 1_000_000) * 100)
  var plan = quiet_plan(Group { ..quiet_group(), supporters: major_donors })
  plan.assumptions.lapse_after_months = 1_000_000
  plan.costs.thank_you = 0

  var steady = Group { ..quiet_group(), supporters: 20, monthly_gift: 0, response: 1.0 }
  var shared_mailings = List<Mailing>()
  var extra_mailings: List<Mailing> = [sending(:appeal, [1])]
  edit major = plan.groups[0]
  match rarity {
    :gift => major = Group { ..major, gift: large, response: yearly_chance }
    :sign_up => {
      major = Group { ..major, monthly_gift: large, monthly_response: yearly_chance }
      extra_mailings = [sending(:monthly_ask, [1])]
    }
    :cancellation => {
      major = Group { ..major, starts_as: :monthly, monthly_gift: large, fatigue: 0.1 }
      plan.assumptions.cancel = yearly_chance / 10.0
    }
    :unfixed_payment => {
      major = Group { ..major, starts_as: :monthly, monthly_gift: large, fatigue: 0.1 }
      plan.assumptions.payment_failure = yearly_chance / 5.0
      plan.assumptions.fix_with_reminder = 1.0
    }
    :opt_out => {
      major = Group { ..major, gift: large, response: 1.0, opt_out: yearly_chance }
      steady.starts_as = :monthly
      shared_mailings = [sending(:appeal, [12])]
      extra_mailings = [
        sending(:thank_you, [1]),
        Mailing { send: :appeal, months: [6], to: [:monthly] },
      ]
    }
  }

  if rarity is not :gift | :sign_up { plan.groups.push(steady) }
  plan.calendars = [
    Calendar { name: "Fewer", mailings: shared_mailings },
    Calendar { name: "More", mailings: shared_mailings + extra_mailings },
  ]
  plan
}

// This knows nothing of how luck is estimated. It takes the report at its word, that a lead which
// another seed could well change is marked close.
test "another seed seldom overturns a lead that isn't marked close" {
  set_time_limit(120s)
  rarity = each(Rarity.all)
  (fewest, most) = each((1, 4), (5, 60), (61, 1000), (1001, 1500))
  var rng = random.new(Int(rarity) + fewest)
  plan = plan_with(rarity, rng.between(fewest, most), edit rng)
  runs = List.filled_by(40, seed => scores_under(Plan { ..plan, seed }, as_assumed))
  overturned = runs
    .filter(run => run.leader() is not none and not run.is_close)
    .sum(clear => runs.count(other => other.leader() != clear.leader()))

  // At two standard deviations, it's at most about one pair of seeds in forty. Allow one in ten.
  expect overturned <= runs.size * runs.size / 10
}
