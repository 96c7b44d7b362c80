// A slow, plain version of the rules in README.md, compared with the simulation on generated plans.
// It shares only the plan's types and the dice with the real code.
import random
import ./luck { Luck }
import ./plan {
  Assumptions, Calendar, Costs, GivingState, Group, Mailing, MailingKind, Money, MonthOfYear, Plan,
}
import ./simulation { simulate_plan }

data Event { month: Int, cents: Int }

// Everything that happened to one person.
data Diary {
  interest: F64 = 1.0,
  gifts: List<Event> = [],
  contacts: List<Event> = [],
  held_back: List<Int> = [],
  opt_out_month: Int = 999,
  states: List<GivingState> = [],
  worn_out: List<Bool> = [],
}

fn cap(plan: Plan, group: Group) -> Int { min(plan.yearly_cap, group.yearly_cap else 999) }

fn Diary.send(edit self, plan: Plan, group: Group, month: Int, cost: Money, roll: F64) -> Bool {
  if @opt_out_month <= month { return false }
  if @contacts.count(contact => month - contact.month <= 11) == cap(plan, group) {
    @held_back.push(month)
    return false
  }

  @contacts.push(Event { month, cents: cost.units })
  if roll * @interest < group.opt_out { @opt_out_month = month }
  true
}

fn diary_of(plan: Plan, group: Group, calendar: Calendar, id: Int, percent: Int) -> Diary {
  luck = Luck.new(plan.seed, id)
  rates = plan.assumptions
  generosity = 1.0 + rates.spread * (2.0 * luck.roll(:generosity) - 1.0)
  impatience = 1.0 + rates.spread * (2.0 * luck.roll(:patience) - 1.0)
  fatigue = group.fatigue * impatience * F64(percent) / 100.0
  gift = whole(F64(group.gift.units) * generosity + 0.5)
  monthly_gift = whole(F64(group.monthly_gift.units) * generosity + 0.5)
  var diary = Diary {}, state = group.starts_as, months_failing = 0
  var idle_months = whole(luck.roll(:last_gift) * F64(rates.lapse_after_months))
  for month in 0..120 {
    idle_months += 1
    diary.interest += rates.recovery * (1.0 - diary.interest)
    if state == :monthly {
      if luck.roll(:payment_fails, month) < rates.payment_failure { state = :payment_failed }
      if luck.roll(:cancels, month) * diary.interest < rates.cancel { state = :lapsed }
      if state == :monthly { diary.gifts.push(Event { month, cents: monthly_gift }) }
    } else if state == :payment_failed {
      months_failing += 1
      reminded = months_failing == 1
        and diary.send(
          plan,
          group,
          month,
          plan.costs.payment_reminder,
          luck.roll(:opts_out, month, 3),
        )
      chance = diary.interest * (if reminded { rates.fix_with_reminder } else { rates.fix_alone })
      if months_failing == 3 { state = :lapsed }
      if luck.roll(:payment_is_fixed, month) < chance {
        state = :monthly
        diary.gifts.push(Event { month, cents: monthly_gift })
      }

      if reminded { diary.interest *= max(1.0 - fatigue / 4.0, 0.0) }
    }

    if state != :payment_failed { months_failing = 0 }

    listed_as = state
    var turns = [0, 1, 2]  // which dice the next appeal, monthly ask and thank-you get
    for mailing in calendar.mailings {
      audience: List<GivingState> = if mailing.send == :monthly_ask {
        [:one_time]
      } else {
        mailing.to else GivingState.all
      }

      for listed_month in mailing.months {
        if listed_month != month % 12 + 1 or not audience.has(listed_as) { continue }
        kind = Int(mailing.send)
        turn = turns[kind]
        turns[kind] += 4
        cost = [plan.costs.appeal, plan.costs.monthly_ask, plan.costs.thank_you][kind]
        if not diary.send(plan, group, month, cost, luck.roll(:opts_out, month, turn)) { continue }

        response = if state == :lapsed { group.lapsed_response } else { group.response }
        gives =
          mailing.send == :appeal and luck.roll(:gives, month, turn) < response * diary.interest
        if gives {
          diary.gifts.push(Event { month, cents: gift })
          idle_months = 0
          if state == :lapsed { state = :one_time }
        }

        signs_up = luck.roll(:starts_monthly, month, turn) < group.monthly_response * diary.interest
        if mailing.send == :monthly_ask and signs_up { state = :monthly }
        is_thanks = mailing.send == :thank_you
        if gives or is_thanks { diary.interest += rates.warmth * (2.0 - diary.interest) }
        diary.interest *= max(1.0 - (if is_thanks { fatigue / 4.0 } else { fatigue }), 0.0)
      }
    }

    if state == :one_time and idle_months >= rates.lapse_after_months { state = :lapsed }
    diary.states.push(state)
    diary.worn_out.push(diary.interest < 0.5 or diary.opt_out_month <= month)
  }

  diary
}

fn whole(number: F64) -> Int { number.floor().to_int() else panic("it's small") }

fn cents_in(events: [Event], month: Int) -> Int {
  events.filter(event => event.month == month).sum(event => event.cents)
}

// Mostly middling rates, so that lives are eventful, and sometimes the extremes.
fn any_rate(edit rng: random.Rng, usual_limit: F64) -> F64 {
  match rng.below(10) {
    0 => 0.0
    1 => 1.0
    else => rng.float() * usual_limit
  }
}

fn any_plan(seed: Int) -> Plan {
  var rng = random.new(seed)
  var groups = List<Group>(), mailings = List<Mailing>()
  for _ in 0..2 {
    groups.push(Group {
      name: "Group",
      supporters: rng.between(1, 2),
      starts_as: GivingState.all[rng.below(4)],
      gift: Money.units(rng.below(9999)),
      monthly_gift: Money.units(rng.below(999)),
      response: any_rate(edit rng, 0.5),
      lapsed_response: any_rate(edit rng, 0.3),
      monthly_response: any_rate(edit rng, 0.5),
      opt_out: any_rate(edit rng, 0.02),
      fatigue: any_rate(edit rng, 0.1),
      yearly_cap: if rng.chance(0.5) { rng.below(12) } else { none },
    })
  }

  for _ in 0..rng.below(7) {
    send = MailingKind.all[rng.below(3)]
    months = List.filled_by(rng.below(7), _ => MonthOfYear(rng.between(1, 12)))
    is_open = send == :monthly_ask or rng.chance(0.5)
    mailings.push(Mailing {
      send,
      months,
      to: if is_open { none } else { rng.sample(GivingState.all, 2) },
    })
  }

  Plan {
    seed,
    yearly_cap: rng.below(20),
    costs: Costs { appeal: 0.83, monthly_ask: 1.37, thank_you: 0.59, payment_reminder: 1.01 },
    assumptions: Assumptions {
      recovery: any_rate(edit rng, 0.2),
      warmth: any_rate(edit rng, 0.2),
      spread: any_rate(edit rng, 1.0),
      lapse_after_months: rng.between(1, 30),
      cancel: any_rate(edit rng, 0.05),
      payment_failure: any_rate(edit rng, 0.3),
      fix_with_reminder: any_rate(edit rng, 0.8),
      fix_alone: any_rate(edit rng, 0.4),
    },
    groups,
    calendars: [Calendar { name: "Any", mailings }],
  }
}

test "every month matches the plain version, to the cent" (seed: Int, percent: u8) {
  plan = any_plan(seed)
  var diaries = List<Diary>()
  for group in plan.groups {
    for _ in 0..group.supporters {
      diaries.push(diary_of(plan, group, plan.calendars[0], diaries.size, percent))
    }
  }

  outcome = simulate_plan(plan, percent).outcomes[0]
  var net = 0
  for month, totals in outcome.months {
    raised = diaries.sum(diary => cents_in(diary.gifts, month))
    spent = diaries.sum(diary => cents_in(diary.contacts, month))
    net += raised - spent
    expect totals.books.raised.units == raised and totals.books.spent.units == spent
    expect totals.books.contacts
      == diaries.sum(diary => diary.contacts.count(sent => sent.month == month))
    expect totals.books.held_back
      == diaries.sum(diary => diary.held_back.count(held => held == month))
    expect totals.opted_out == diaries.count(diary => diary.opt_out_month <= month)
    expect totals.worn_out == diaries.count(diary => diary.worn_out[month])
    for state in GivingState.all {
      expect totals.census.in_state(state) == diaries.count(diary => diary.states[month] == state)
    }
  }

  expect outcome.net().units == net
}
