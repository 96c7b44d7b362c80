import ./contact_log { month_count }
import ./plan { Calendar, Mailing }
import ./samples { every_month, quiet_group, quiet_plan, sending }

data Life { books: Books, states: List<GivingState>, contacts: List<Month>, interest: F64 }

// Steps one supporter from the plan's first group through ten years.
fn life(
  plan: Plan,
  mailings: [Mailing],
  fatigue_percent: Percent = 100,
  thank_gifts: Bool = false,
) -> Life {
  schedule = Schedule.new(Calendar { name: "Test", mailings, thank_gifts })
  var supporter = Supporter.new(plan, plan.groups[0], 0, fatigue_percent)
  var books = Books {}, states = List<GivingState>()
  for month in 0..month_count {
    books.add(supporter.live(month, schedule))
    states.push(supporter.state)
  }

  Life { books, states, contacts: supporter.log.months, interest: supporter.interest.level }
}

test "a sure giver answers every appeal, even two in a month" {
  plan = quiet_plan(Group { ..quiet_group(), response: 1.0, lapsed_response: 1.0 })
  expect life(plan, [sending(:appeal, [6, 12, 12])]).books
    == Books { raised: 1500, spent: 30, contacts: 30 }
}

test "a giver lapses 24 months after their last gift, and returns with the next" {
  plan = quiet_plan(Group { ..quiet_group(), starts_as: :lapsed, lapsed_response: 1.0 })
  states = life(plan, [sending(:appeal, [3])]).states
  expect states[..2] == [:lapsed, :lapsed]
  expect states[2..26].all(state => state == :one_time)
  expect states[26..38].all(state => state == :lapsed)
  expect states[38] == :one_time
}

test "a mailing goes only to the states that were on its list when the month began" {
  group = Group { ..quiet_group(), starts_as: :lapsed, response: 1.0, lapsed_response: 1.0 }
  mailings = [
    Mailing { send: :appeal, months: [1], to: [:lapsed] },
    Mailing { send: :appeal, months: [1, 2], to: [:one_time] },
  ]
  expect life(quiet_plan(group), mailings).contacts[..4] == [0, 1, 12, 13]
}

test "the contact that prompts an opt-out is the last" {
  plan = quiet_plan(Group { ..quiet_group(), opt_out: 1.0 })
  mailings = [sending(:appeal, every_month), sending(:thank_you, every_month)]
  expect life(plan, mailings).books == Books { spent: 1, contacts: 1 }
}

test "the lower of the charity's cap and the group's holds" {
  (charity_cap, group_cap) = each((3, 5), (5, 3))
  plan = Plan {
    ..quiet_plan(Group { ..quiet_group(), yearly_cap: group_cap }),
    yearly_cap: charity_cap,
  }

  expect life(plan, [sending(:appeal, every_month)]).books
    == Books { spent: 30, contacts: 30, held_back: 90 }
}

test "asks wear interest down by the fatigue assumption" {
  plan = quiet_plan(Group { ..quiet_group(), fatigue: 0.5 })
  yearly = [sending(:appeal, [1])]
  expect life(plan, yearly, 0).interest == 1.0
  expect life(plan, yearly, 50).interest == 0.75.powi(10)
  expect life(plan, yearly, 100).interest == 0.5.powi(10)
  expect life(plan, yearly, 900).interest == 0.0
}

test "thanks and gifts build interest up" {
  var plan = quiet_plan(Group { ..quiet_group(), response: 1.0, lapsed_response: 1.0 })
  plan.assumptions.warmth = 0.5
  expect life(plan, [sending(each(:thank_you, :appeal), [1])]).interest == 2.0 - 0.5.powi(10)
}

test "people differ within the spread, and average out to their group" {
  var plan = quiet_plan(quiet_group())
  plan.assumptions.spread = 0.5
  gifts = List.filled_by(2000, id => Supporter.new(plan, plan.groups[0], id, 100).gift)
  expect gifts.all(gift => 25 <= gift <= 75)
  expect gifts.any(gift => gift < 26) and gifts.any(gift => gift > 74)
  expect 98_000 < gifts.sum() < 102_000
}

fn monthly_plan() -> Plan { quiet_plan(Group { ..quiet_group(), starts_as: :monthly }) }

test "a monthly gift starts the month after the ask, which isn't sent again" {
  var plan = quiet_plan(Group { ..quiet_group(), monthly_response: 1.0 })
  expect life(plan, [sending(:monthly_ask, [1])]).books
    == Books { raised: 1190, spent: 2, contacts: 1 }
}

test "a monthly giver who cancels has lapsed" {
  var plan = monthly_plan()
  plan.assumptions.cancel = 1.0
  canceled = life(plan, [])
  expect canceled.books == Books {} and canceled.states.all(state => state == :lapsed)
}

test "a monthly gift outlasts an opt-out" {
  var plan = monthly_plan()
  plan.groups[0].opt_out = 1.0
  expect life(plan, [sending(:appeal, every_month)]).books
    == Books { raised: 1200, spent: 1, contacts: 1 }
}

test "a failed payment gets one reminder, and lapses after three months" {
  var plan = monthly_plan()
  plan.assumptions.payment_failure = 1.0
  unfixed = life(plan, [])
  expect unfixed.states[..4] == [:payment_failed, :payment_failed, :payment_failed, :lapsed]
  expect unfixed.contacts == [1] and unfixed.books == Books { spent: 0.25, contacts: 1 }
}

// Every payment fails, and only a reminder fixes it.
fn shaky_plan() -> Plan {
  var plan = monthly_plan()
  plan.assumptions.payment_failure = 1.0
  plan.assumptions.fix_with_reminder = 1.0
  plan
}

test "a fixed payment resumes, without the one that was missed" {
  expect life(shaky_plan(), []).books == Books { raised: 600, spent: 15, contacts: 60 }
}

test "no reminder follows an opt-out" {
  var plan = shaky_plan()
  plan.groups[0].opt_out = 1.0
  expect life(plan, []).books == Books { raised: 10, spent: 0.25, contacts: 1 }
}

test "reminders count toward the cap" {
  expect life(Plan { ..shaky_plan(), yearly_cap: 2 }, []).books
    == Books { raised: 20, spent: 0.50, contacts: 2, held_back: 1 }
}

// Says yes to every ask.
fn willing_plan(starts_as: GivingState = :one_time) -> Plan {
  quiet_plan(Group {
    ..quiet_group(),
    starts_as,
    response: 1.0,
    lapsed_response: 1.0,
    monthly_response: 1.0,
  })
}

test "each gift is thanked in its month, beside the calendar's own thank-yous" {
  mailings = [sending(:appeal, [6, 12, 12]), sending(:thank_you, [12])]
  starts_as = each(GivingState.all)
  reminders = if starts_as == :payment_failed { 1 } else { 0 }
  thanked = life(willing_plan(starts_as), mailings, thank_gifts: true)
  expect thanked.contacts[reminders..][..8] == [5, 5, 11, 11, 11, 11, 11, 17]
  expect thanked.books.contacts == 70 + reminders
  expect thanked.books.spent.units == 5000 + 25 * reminders
}

test "a sign-up is thanked once, however often it's asked for that month" {
  expect life(willing_plan(), [sending(:monthly_ask, [1, 1, 1])], thank_gifts: true).books
    == Books { raised: 1190, spent: 6.50, contacts: 4 }
}

test "a gift of nothing is still a yes" {
  var plan = willing_plan()
  plan.groups[0].gift = 0
  expect life(plan, [sending(:appeal, [1])], thank_gifts: true).books
    == Books { spent: 15, contacts: 20 }
}

test "no thanks go to a no, a monthly payment, a fixed one or a gift from before year 1" {
  plan = each(quiet_plan(quiet_group()), monthly_plan(), shaky_plan())
  mailings = [sending(:appeal, [1]), sending(:monthly_ask, [2]), sending(:thank_you, [3])]
  expect life(plan, mailings, thank_gifts: true) == life(plan, mailings)
}

test "thanks come after the ask has tired them, and before the next mailing" {
  var plan = willing_plan()
  plan.assumptions.warmth = 0.5
  plan.groups[0].fatigue = 0.25
  (ask, thanks) = (sending(:appeal, [1]), sending(:thank_you, [1]))
  expect life(plan, [ask, ask], thank_gifts: true) == life(plan, [ask, thanks, ask, thanks])
}

test "someone who says yes and opts out at the same ask isn't thanked" {
  var plan = willing_plan()
  plan.groups[0].opt_out = 1.0
  thanked = life(plan, [sending(each(:appeal, :monthly_ask), [1])], thank_gifts: true)
  expect thanked.books.raised > 0 and thanked.contacts == [0] and thanked.books.held_back == 0
}

test "thanks that the cap holds back cost nothing, don't warm, and aren't sent later" {
  var plan = Plan { ..willing_plan(), yearly_cap: 1 }
  plan.assumptions.warmth = 0.5
  yearly = [sending(:appeal, [1])]
  thanked = life(plan, yearly, thank_gifts: true)
  expect thanked.books == Books { raised: 500, spent: 10, contacts: 10, held_back: 10 }
  expect thanked.interest == life(plan, yearly).interest
}

test "thanks can take the last place under the cap from the next ask" {
  plan = Plan { ..willing_plan(), yearly_cap: 2 }
  expect life(plan, [sending(:appeal, [1, 1])], thank_gifts: true).books
    == Books { raised: 500, spent: 15, contacts: 20, held_back: 10 }
}
