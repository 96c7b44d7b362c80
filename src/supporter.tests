import ./contact_log { month_count }
import ./plan { Calendar, Mailing }
import ./samples { every_month, quiet_group, quiet_plan, sending }

data Life { books: Books, states: List<GivingState>, contacts: List<Month>, interest: F64 }

// Steps one supporter from the plan's first group through ten years.
fn life(plan: Plan, mailings: [Mailing], fatigue_percent: Percent = 100) -> Life {
  schedule = Schedule.new(Calendar { name: "Test", mailings })
  var supporter = Supporter.new(plan, plan.groups[0], 0, fatigue_percent)
  var books = Books {}, states = List<GivingState>()
  for month in 0..month_count {
    books.add(supporter.live(month, schedule))
    states.push(supporter.state)
  }

  Life { books, states, contacts: supporter.log.months, interest: supporter.interest.level }
}

test "a sure giver answers every appeal, even two in a month" {
  plan = quiet_plan(Group { ..quiet_group(), response: 1.0, lapsed_response: 1.0 })
  expect life(plan, [sending(:appeal, [6, 12, 12])]).books
    == Books { raised: 1500, spent: 30, contacts: 30 }
}

test "a giver lapses 24 months after their last gift, and returns with the next" {
  plan = quiet_plan(Group { ..quiet_group(), starts_as: :lapsed, lapsed_response: 1.0 })
  states = life(plan, [sending(:appeal, [3])]).states
  expect states[..2] == [:lapsed, :lapsed]
  expect states[2..26].all(state => state == :one_time)
  expect states[26..38].all(state => state == :lapsed)
  expect states[38] == :one_time
}

test "a mailing goes only to the states that were on its list when the month began" {
  group = Group { ..quiet_group(), starts_as: :lapsed, response: 1.0, lapsed_response: 1.0 }
  mailings = [
    Mailing { send: :appeal, months: [1], to: [:lapsed] },
    Mailing { send: :appeal, months: [1, 2], to: [:one_time] },
  ]
  expect life(quiet_plan(group), mailings).contacts[..4] == [0, 1, 12, 13]
}

test "the contact that prompts an opt-out is the last" {
  plan = quiet_plan(Group { ..quiet_group(), opt_out: 1.0 })
  mailings = [sending(:appeal, every_month), sending(:thank_you, every_month)]
  expect life(plan, mailings).books == Books { spent: 1, contacts: 1 }
}

test "the lower of the charity's cap and the group's holds" {
  (charity_cap, group_cap) = each((3, 5), (5, 3))
  plan = Plan {
    ..quiet_plan(Group { ..quiet_group(), yearly_cap: group_cap }),
    yearly_cap: charity_cap,
  }

  expect life(plan, [sending(:appeal, every_month)]).books
    == Books { spent: 30, contacts: 30, held_back: 90 }
}

test "asks wear interest down by the fatigue assumption" {
  plan = quiet_plan(Group { ..quiet_group(), fatigue: 0.5 })
  yearly = [sending(:appeal, [1])]
  expect life(plan, yearly, 0).interest == 1.0
  expect life(plan, yearly, 50).interest == 0.75.powi(10)
  expect life(plan, yearly, 100).interest == 0.5.powi(10)
  expect life(plan, yearly, 900).interest == 0.0
}

test "thanks and gifts build interest up" {
  var plan = quiet_plan(Group { ..quiet_group(), response: 1.0, lapsed_response: 1.0 })
  plan.assumptions.warmth = 0.5
  expect life(plan, [sending(each(:thank_you, :appeal), [1])]).interest == 2.0 - 0.5.powi(10)
}

test "people differ within the spread, and average out to their group" {
  var plan = quiet_plan(quiet_group())
  plan.assumptions.spread = 0.5
  gifts = List.filled_by(2000, id => Supporter.new(plan, plan.groups[0], id, 100).gift)
  expect gifts.all(gift => 25 <= gift <= 75)
  expect gifts.any(gift => gift < 26) and gifts.any(gift => gift > 74)
  expect 98_000 < gifts.sum() < 102_000
}

fn monthly_plan() -> Plan { quiet_plan(Group { ..quiet_group(), starts_as: :monthly }) }

test "a monthly gift starts the month after the ask, which isn't sent again" {
  var plan = quiet_plan(Group { ..quiet_group(), monthly_response: 1.0 })
  expect life(plan, [sending(:monthly_ask, [1])]).books
    == Books { raised: 1190, spent: 2, contacts: 1 }
}

test "a monthly giver who cancels has lapsed" {
  var plan = monthly_plan()
  plan.assumptions.cancel = 1.0
  canceled = life(plan, [])
  expect canceled.books == Books {} and canceled.states.all(state => state == :lapsed)
}

test "a monthly gift outlasts an opt-out" {
  var plan = monthly_plan()
  plan.groups[0].opt_out = 1.0
  expect life(plan, [sending(:appeal, every_month)]).books
    == Books { raised: 1200, spent: 1, contacts: 1 }
}

test "a failed payment gets one reminder, and lapses after three months" {
  var plan = monthly_plan()
  plan.assumptions.payment_failure = 1.0
  unfixed = life(plan, [])
  expect unfixed.states[..4] == [:payment_failed, :payment_failed, :payment_failed, :lapsed]
  expect unfixed.contacts == [1] and unfixed.books == Books { spent: 0.25, contacts: 1 }
}

// Every payment fails, and only a reminder fixes it.
fn shaky_plan() -> Plan {
  var plan = monthly_plan()
  plan.assumptions.payment_failure = 1.0
  plan.assumptions.fix_with_reminder = 1.0
  plan
}

test "a fixed payment resumes, without the one that was missed" {
  expect life(shaky_plan(), []).books == Books { raised: 600, spent: 15, contacts: 60 }
}

test "no reminder follows an opt-out" {
  var plan = shaky_plan()
  plan.groups[0].opt_out = 1.0
  expect life(plan, []).books == Books { raised: 10, spent: 0.25, contacts: 1 }
}

test "reminders count toward the cap" {
  expect life(Plan { ..shaky_plan(), yearly_cap: 2 }, []).books
    == Books { raised: 20, spent: 0.50, contacts: 2, held_back: 1 }
}
