// Holds the mark "close" up against what other seeds really do. Nothing here knows how luck is
// estimated.
import random
import ./mix { choose_mix }
import ./plan { Assumptions, Group, Money, Plan, Rate, as_assumed }
import ./random_plans { any_mix, any_plan }
import ./samples { appeals, givers, plan_of, quiet_group, quiet_plan, sending }
import ./scope { Scope, whole_plan }
import ./scores { Scores }
import ./simulation { simulate_plan }
import ./study { scores_under }

fn sure(rate: Rate) -> Rate {
  if rate > 0.1 { 1.0 } else { 0.0 }
}

// Everything happens to all of a group or to none of it, and nobody's interest moves.
fn sure_plan(seed: Int) -> Plan {
  var plan = any_plan(seed)
  rates = plan.assumptions
  plan.assumptions = Assumptions {
    warmth: 0.0,
    spread: 0.0,
    lapse_after_months: 1,
    cancel: sure(rates.cancel),
    payment_failure: sure(rates.payment_failure),
    fix_with_reminder: sure(rates.fix_with_reminder),
    fix_alone: sure(rates.fix_alone),
  }

  for edit group in plan.groups {
    group.response = sure(group.response)
    group.lapsed_response = group.response
    group.monthly_response = sure(group.monthly_response)
    group.opt_out = sure(group.opt_out)
    group.fatigue = 0.0
  }

  plan
}

test "a lead that owes nothing to chance is never close" (seed: Int) {
  plan = sure_plan(seed)
  expect not scores_under(plan, as_assumed).is_close
  expect not scores_under(plan, as_assumed, Scope { mix: any_mix(plan) }).is_close
  for group in 0..plan.groups.size {
    expect not scores_under(plan, as_assumed, Scope { group }).is_close
  }
}

// Ordinary donors, and major ones whose gifts may dwarf theirs.
fn plan_with_major_donors(major_donors: Int, edit rng: random.Rng) -> Plan {
  large = Money.units(rng.between(100, 10_000) * 100)
  response = 0.3 + 0.6 * rng.float()
  groups = [
    givers("Donors", 30, gift: 35, rates: (0.2, 0.1), fatigue: 0.05),
    givers("Major donors", major_donors, gift: large, rates: (response, 0.3), fatigue: 0.005),
  ]
  plan_of(groups, [appeals("Once", [12]), appeals("Other", [1])])
}

// The estimate is itself a little lucky, so leads between 1.25 and 3.25 may have either mark.
test "a lead is close if it's within about two standard deviations over other seeds" {
  set_time_limit(120s)
  major_donors = each(1, 2, 4, 5, 12)
  scope = each(whole_plan, Scope { group: 1 }, Scope { mix: [0, 1] })
  var rng = random.new(major_donors), narrow = 0, wide = 0
  var plan = plan_with_major_donors(major_donors, edit rng)
  if scope.mix is not none { plan.groups[0].gift = 1 }  // Then the mix can lead.
  for months in [1, 2, 6] {
    plan.calendars[1] = appeals("Other", List.filled_by(months, at => at + 1))
    others = List.filled_by(100, seed => {
      simulate_plan(Plan { ..plan, seed: -seed }, as_assumed, scope).outcomes.map(it => it.net())
    })

    for seed in 1..=5 {
      scores = scores_under(Plan { ..plan, seed }, as_assumed, scope)
      deviations = narrowest_lead(scores, others) else continue
      if deviations < 1.25 {
        expect scores.is_close
        narrow += 1
      } else if deviations > 3.25 {
        expect not scores.is_close
        wide += 1
      }
    }
  }

  expect narrow > 0 and wide > 0
}

// The least lead over any rival, in standard deviations of that gap among the `others`.
fn narrowest_lead(scores: Scores, others: [List<Money>]) -> F64? {
  leader = try scores.leader()
  var narrowest = F64.infinity()
  for rival, net in scores.nets {
    if rival == leader { continue }
    gaps = others.map(nets => F64((nets[leader] - nets[rival]).units))
    mean = gaps.sum() / F64(gaps.size)
    deviation = (gaps.sum(gap => (gap - mean).powi(2)) / F64(gaps.size - 1)).sqrt()
    narrowest = min(narrowest, F64((scores.nets[leader] - net).units) / deviation)
  }

  narrowest
}

// Each prospect opts out at their first appeal, so they give once or not at all. The chance is that
// of one gift among them all.
fn plan_with_prospects(sizes: [Int], chance: Rate) -> Plan {
  response = 1.0 - (1.0 - chance).pow(1.0 / F64(sizes.sum()))
  groups = sizes.map(supporters => {
    prospects = givers("Prospects", supporters, 10_000, rates: (response, response), fatigue: 0.0)
    Group { ..prospects, opt_out: 1.0 }
  })

  plan_of(groups, [appeals("Never", []), appeals("Once", [12])])
}

// One gift that comes one time in five is over two standard deviations when it does come.
test "another seed seldom overturns a clear lead that hangs on one gift, however likely" {
  set_time_limit(120s)
  sizes = each<List<Int>>([1], [3], [1, 1, 1], [5], [30])
  var plan = plan_with_prospects(sizes, each(0.05, 0.2, 0.4, 0.6, 0.75, 0.95))
  plan.assumptions.spread = each(0.0, 0.5)
  runs = List.filled_by(60, seed => scores_under(Plan { ..plan, seed }, as_assumed))
  overturned = runs
    .filter(run => not run.is_close)
    .sum(clear => runs.count(other => other.leader() != clear.leader()))
  expect overturned <= runs.size * runs.size / 10
}

// Prospects whom it costs 10 each to ask, and who are all but sure not to give.
fn long_shots(supporters: Int, gift: Money) -> Plan {
  group = Group { ..quiet_group(), supporters, gift, lapsed_response: 1e-12 }
  Plan { ..quiet_plan(group), calendars: [appeals("Never", []), appeals("Yearly", [12])] }
}

test "not asking is close if one gift would pay for the asking, however rare it is" {
  supporters = each(1, 4, 5, 33, 4001)
  is_worth_it = each(true, false)
  var plan =
    long_shots(supporters, Money.units(1000 * supporters - if is_worth_it { 0 } else { 1 }))
  expect scores_under(plan, as_assumed).is_close == is_worth_it

  // Donors who always give make asking the mix's start, and their gift is no prospect's.
  plan.groups.insert(0, givers("Donors", 3, gift: 1_000_000, rates: (1.0, 1.0), fatigue: 0.0))
  expect scores_under(plan, as_assumed, Scope { group: 1 }).is_close == is_worth_it
  expect choose_mix(plan).chosen == [1, if is_worth_it { 1 } else { 0 }]
}

test "but not if they couldn't have given, or their cap let no more appeals through" {
  var plan = long_shots(5, 1000)
  plan.groups[0].lapsed_response = 0.0
  expect not scores_under(plan, as_assumed).is_close

  // Both send one appeal a year, and the rival loses by paying for its thank-yous.
  plan = long_shots(5, 1000)
  plan.yearly_cap = 2
  plan.calendars = [appeals("Once", [2]), appeals("Twice", [2, 3])]
  plan.calendars[1].mailings.push(sending(:thank_you, [1]))
  scores = scores_under(plan, as_assumed)
  expect scores.nets == [-50, -75] and not scores.is_close
}

test "a monthly payment isn't a gift from an appeal, and two groups' gifts don't add up" {
  var plan = long_shots(5, 50)
  plan.groups[0] = Group { ..plan.groups[0], starts_as: :monthly, response: 1e-12 }
  expect scores_under(plan, as_assumed).is_close
  plan.groups.push(copy plan.groups[0])
  expect not scores_under(plan, as_assumed).is_close
}
