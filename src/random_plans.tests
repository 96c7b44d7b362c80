// Generates valid plans that are small, but in which a lot happens.
import random
import ./plan {
  Amount, Assumptions, Calendar, Costs, GivingState, Group, Mailing, MailingKind, Money,
  MonthOfYear, Percent, Plan,
}

// Mostly middling rates, so that lives are eventful, and sometimes the extremes.
fn any_rate(edit rng: random.Rng, usual_limit: F64) -> F64 {
  match rng.below(10) {
    0 => 0.0
    1 => 1.0
    else => rng.float() * usual_limit
  }
}

fn any_amount(edit rng: random.Rng, usual_cents: Int) -> Amount {
  match rng.below(30) {
    0 => 0
    1 => 1_000_000
    else => Money.units(rng.below(usual_cents))
  }
}

// A large group has more people than the simulation has parts, so that some share a part.
fn any_group(edit rng: random.Rng, number: Int) -> Group {
  Group {
    name: "Group {number}",
    supporters: if rng.chance(0.3) { rng.between(33, 50) } else { rng.between(1, 8) },
    starts_as: GivingState.all[rng.below(4)],
    gift: any_amount(edit rng, 9999),
    monthly_gift: any_amount(edit rng, 999),
    response: any_rate(edit rng, 0.5),
    lapsed_response: any_rate(edit rng, 0.3),
    monthly_response: any_rate(edit rng, 0.5),
    opt_out: any_rate(edit rng, 0.02),
    fatigue: any_rate(edit rng, 0.2),
    yearly_cap: if rng.chance(0.5) { rng.below(12) } else { none },
  }
}

fn any_mailing(edit rng: random.Rng) -> Mailing {
  send = MailingKind.all[rng.below(3)]
  months = List.filled_by(rng.between(1, 6), _ => MonthOfYear(rng.between(1, 12)))
  if send == :monthly_ask or rng.chance(0.5) { return Mailing { send, months } }
  audience_size = rng.between(1, 4)
  Mailing { send, months, to: rng.sample(GivingState.all, audience_size) }
}

fn any_calendar(edit rng: random.Rng, number: Int) -> Calendar {
  Calendar {
    name: "Calendar {number}",
    mailings: List.filled_by(rng.below(7), _ => any_mailing(edit rng)),
  }
}

pub fn any_plan(seed: Int) -> Plan {
  var rng = random.new(seed)
  var plan = Plan {
    seed,
    yearly_cap: rng.below(20),
    costs: Costs {
      appeal: any_amount(edit rng, 300),
      monthly_ask: any_amount(edit rng, 300),
      thank_you: any_amount(edit rng, 300),
      payment_reminder: any_amount(edit rng, 300),
    },
    assumptions: Assumptions {
      recovery: any_rate(edit rng, 0.2),
      warmth: any_rate(edit rng, 0.2),
      spread: any_rate(edit rng, 1.0),
      lapse_after_months: rng.between(1, 30),
      cancel: any_rate(edit rng, 0.05),
      payment_failure: any_rate(edit rng, 0.3),
      fix_with_reminder: any_rate(edit rng, 0.8),
      fix_alone: any_rate(edit rng, 0.4),
    },
    groups: List.filled_by(rng.between(1, 3), number => any_group(edit rng, number)),
    calendars: List.filled_by(rng.between(2, 4), number => any_calendar(edit rng, number)),
  }

  // Most plans have their own tests, which are in no order and may repeat.
  if rng.chance(0.7) {
    choices: List<Percent> = [0, 1, 40, 99, 101, 130, 256, 400, 1000]
    plan.fatigue_tests = List.filled_by(rng.between(1, 4), _ => choices[rng.below(choices.size)])
  }

  for edit calendar in plan.calendars { calendar.thank_gifts = rng.chance(0.5) }
  plan
}

// Few of those plans have a group that switches calendars. This adds keen donors and poor
// prospects, who want opposite things, and makes sure that one calendar asks.
pub fn any_divided_plan(seed: Int) -> Plan {
  var plan = any_plan(seed), rng = random.stream(seed, 2)
  for response in [0.5, 0.001] {
    group = any_group(edit rng, plan.groups.size)
    supporters = rng.between(5, 25)
    plan.groups.push(Group { ..group, supporters, response, lapsed_response: response })
  }

  plan.calendars[0].mailings.push(Mailing { send: :appeal, months: [3, 6, 9, 12] })
  rng.shuffle(edit plan.calendars)
  plan
}

// A calendar for each group, however poor.
pub fn any_mix(plan: Plan) -> List<Int> {
  var rng = random.stream(plan.seed, 1)
  plan.groups.map(_ => rng.below(plan.calendars.size))
}
