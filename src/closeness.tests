// Holds the mark "close" up against what other seeds really do. Nothing here knows how luck is
// estimated.
import random
import ./plan { Amount, Assumptions, Calendar, Group, Mailing, Money, Plan, Rate, as_assumed }
import ./random_plans { any_mix, any_plan }
import ./samples { appeals, every_month, givers, plan_of, quiet_group, quiet_plan, sending }
import ./scope { Scope, whole_plan }
import ./scores { Scores }
import ./simulation { simulate_plan }
import ./study { scores_under }

fn sure(rate: Rate) -> Rate {
  if rate > 0.1 { 1.0 } else { 0.0 }
}

// Everything happens to all of a group or to none of it, and nobody's interest moves.
fn sure_plan(seed: Int) -> Plan {
  var plan = any_plan(seed)
  rates = plan.assumptions
  plan.assumptions = Assumptions {
    warmth: 0.0,
    spread: 0.0,
    lapse_after_months: 1,
    cancel: sure(rates.cancel),
    payment_failure: sure(rates.payment_failure),
    fix_with_reminder: sure(rates.fix_with_reminder),
    fix_alone: sure(rates.fix_alone),
  }

  for edit group in plan.groups {
    group.response = sure(group.response)
    group.lapsed_response = group.response
    group.monthly_response = sure(group.monthly_response)
    group.opt_out = sure(group.opt_out)
    group.fatigue = 0.0
  }

  plan
}

test "a lead that owes nothing to chance is never close" (seed: Int) {
  plan = sure_plan(seed)
  expect not scores_under(plan, as_assumed).is_close
  expect not scores_under(plan, as_assumed, Scope { mix: any_mix(plan) }).is_close
  for group in 0..plan.groups.size {
    expect not scores_under(plan, as_assumed, Scope { group }).is_close
  }
}

test "supporters who all agree give a clear lead, however few they are" (gift: Amount) {
  supporters = each(1, 4, 5)
  group = Group { ..quiet_group(), supporters, gift, response: 1.0, lapsed_response: 1.0 }
  calendars = [appeals("None", []), appeals("Monthly", every_month)]
  expect not scores_under(Plan { ..quiet_plan(group), calendars }, as_assumed).is_close
}

test "two equally good calendars are seldom told apart" {
  group = Group { ..quiet_group(), supporters: 50, response: 0.2, lapsed_response: 0.2 }
  plan = Plan { ..quiet_plan(group), calendars: [appeals("May", [5]), appeals("June", [6])] }
  clear_leads = List
    .filled_by(100, seed => scores_under(Plan { ..plan, seed }, as_assumed))
    .count(scores => scores.leader() is not none and not scores.is_close)
  expect clear_leads <= 10  // About 5 are expected.
}

// Ordinary donors, and major ones whose gifts may dwarf theirs.
fn plan_with_major_donors(major_donors: Int, edit rng: random.Rng) -> Plan {
  large = Money.units(rng.between(100, 10_000) * 100)
  response = 0.3 + 0.6 * rng.float()
  groups = [
    givers("Donors", 30, gift: 35, rates: (0.2, 0.1), fatigue: 0.05),
    givers("Major donors", major_donors, gift: large, rates: (response, 0.3), fatigue: 0.005),
  ]
  plan_of(groups, [appeals("Once", [12]), appeals("Other", [1])])
}

// The estimate is itself a little lucky, so leads between 1.25 and 3.25 may have either mark.
test "a lead is close if it's within about two standard deviations over other seeds" {
  set_time_limit(120s)
  major_donors = each(1, 2, 4, 5, 12)
  scope = each(whole_plan, Scope { group: 1 }, Scope { mix: [0, 1] })
  var rng = random.new(major_donors), narrow = 0, wide = 0
  var plan = plan_with_major_donors(major_donors, edit rng)
  if scope.mix is not none { plan.groups[0].gift = 1 }  // Then the mix can lead.
  for months in [1, 2, 6] {
    plan.calendars[1] = appeals("Other", List.filled_by(months, at => at + 1))
    others = List.filled_by(100, seed => {
      simulate_plan(Plan { ..plan, seed: -seed }, as_assumed, scope).outcomes.map(it => it.net())
    })

    for seed in 1..=5 {
      scores = scores_under(Plan { ..plan, seed }, as_assumed, scope)
      deviations = narrowest_lead(scores, others) else continue
      if deviations < 1.25 {
        expect scores.is_close
        narrow += 1
      } else if deviations > 3.25 {
        expect not scores.is_close
        wide += 1
      }
    }
  }

  expect narrow > 0 and wide > 0
}

// The least lead over any rival, in standard deviations of that gap among the `others`.
fn narrowest_lead(scores: Scores, others: [List<Money>]) -> F64? {
  leader = try scores.leader()
  var narrowest = F64.infinity()
  for rival, net in scores.nets {
    if rival == leader { continue }
    gaps = others.map(nets => F64((nets[leader] - nets[rival]).units))
    mean = gaps.sum() / F64(gaps.size)
    deviation = (gaps.sum(gap => (gap - mean).powi(2)) / F64(gaps.size - 1)).sqrt()
    narrowest = min(narrowest, F64((scores.nets[leader] - net).units) / deviation)
  }

  narrowest
}

// `runs` has the same plan's scores under many seeds.
fn expect_seldom_overturned(runs: [Scores]) {
  overturned = runs
    .filter(run => not run.is_close)
    .sum(clear => runs.count(other => other.leader() != clear.leader()))

  // At two standard deviations, it's at most about one pair of seeds in forty. Allow one in ten.
  expect overturned <= runs.size * runs.size / 10
}

// Each prospect opts out at their first appeal, so they give once or not at all. The chance is that
// of one gift among them all.
fn plan_with_prospects(sizes: [Int], chance: Rate) -> Plan {
  response = 1.0 - (1.0 - chance).pow(1.0 / F64(sizes.sum()))
  groups = sizes.map(supporters => {
    prospects = givers("Prospects", supporters, 10_000, rates: (response, response), fatigue: 0.0)
    Group { ..prospects, opt_out: 1.0 }
  })

  plan_of(groups, [appeals("Never", []), appeals("Once", [12])])
}

// One gift that comes one time in five is over two standard deviations when it does come.
test "another seed seldom overturns a clear lead that hangs on one gift, however likely" {
  set_time_limit(120s)
  sizes = each<List<Int>>([1], [3], [1, 1, 1], [5], [30])
  var plan = plan_with_prospects(sizes, each(0.05, 0.2, 0.4, 0.6, 0.75, 0.95))
  plan.assumptions.spread = each(0.0, 0.5)
  runs = List.filled_by(60, seed => scores_under(Plan { ..plan, seed }, as_assumed))
  expect_seldom_overturned(runs)
}

// Each thing that luck decides, and that can be both rare and worth a lot.
type Rarity = gift | sign_up | cancellation | unfixed_payment | opt_out

// A plan with two calendars. One has a small, steady advantage, which a single rare event among a
// group of major donors would outweigh. That event is expected 0.3 to 2 times in ten years.
fn plan_with(rarity: Rarity, major_donors: Int, edit rng: random.Rng) -> Plan {
  yearly_chance = (0.3 + 1.7 * rng.float()) / F64(major_donors) / 10.0
  large = Money.units(rng.between(200_000, 1_000_000) * 100)
  var plan = quiet_plan(Group { ..quiet_group(), supporters: major_donors })
  plan.assumptions.lapse_after_months = 1_000_000
  plan.costs.thank_you = 0

  var steady = Group { ..quiet_group(), supporters: 20, monthly_gift: 0, response: 1.0 }
  var shared_mailings = List<Mailing>()
  var extra_mailings: List<Mailing> = [sending(:appeal, [1])]
  edit major = plan.groups[0]
  match rarity {
    :gift => major = Group { ..major, gift: large, response: yearly_chance }
    :sign_up => {
      major = Group { ..major, monthly_gift: large, monthly_response: yearly_chance }
      extra_mailings = [sending(:monthly_ask, [1])]
    }
    :cancellation => {
      major = Group { ..major, starts_as: :monthly, monthly_gift: large, fatigue: 0.1 }
      plan.assumptions.cancel = yearly_chance / 10.0
    }
    :unfixed_payment => {
      major = Group { ..major, starts_as: :monthly, monthly_gift: large, fatigue: 0.1 }
      plan.assumptions.payment_failure = yearly_chance / 5.0
      plan.assumptions.fix_with_reminder = 1.0
    }
    :opt_out => {
      major = Group { ..major, gift: large, response: 1.0, opt_out: yearly_chance }
      steady.starts_as = :monthly
      shared_mailings = [sending(:appeal, [12])]
      extra_mailings = [
        sending(:thank_you, [1]),
        Mailing { send: :appeal, months: [6], to: [:monthly] },
      ]
    }
  }

  if rarity is not :gift | :sign_up { plan.groups.push(steady) }
  plan.calendars = [
    Calendar { name: "Fewer", mailings: shared_mailings },
    Calendar { name: "More", mailings: shared_mailings + extra_mailings },
  ]
  plan
}

// This takes the report at its word, that a lead which another seed could well change is marked
// close.
test "another seed seldom overturns a lead that isn't marked close" {
  set_time_limit(120s)
  rarity = each(Rarity.all)
  (fewest, most) = each((1, 4), (5, 60), (61, 1000), (1001, 1500))
  var rng = random.new(Int(rarity) + fewest)
  plan = plan_with(rarity, rng.between(fewest, most), edit rng)
  runs = List.filled_by(40, seed => scores_under(Plan { ..plan, seed }, as_assumed))
  expect_seldom_overturned(runs)
}
