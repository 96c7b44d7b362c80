import ./books { Books }
import ./plan as plans { Calendar, Group }
import ./random_plans { any_mix, any_plan }
import ./samples { appeals, every_month, quiet_group, quiet_plan, sending }

const example: [u8] = embed "../examples/river-trust.json"

fn small_example() -> Plan {
  var plan = plans.read(example)
  for edit group in plan.groups { group.supporters = 40 }
  plan
}

test "groups add up, each by its own rates" {
  var plan = quiet_plan(Group { ..quiet_group(), supporters: 70, starts_as: :monthly })
  plan.groups.push(Group { ..quiet_group(), supporters: 5, starts_as: :lapsed, opt_out: 1.0 })
  plan.calendars = [appeals("None", []), appeals("Yearly", [12])]
  outcomes = simulate_plan(plan, 100).outcomes
  expect outcomes[0].books() == Books { raised: 84_000 }
  expect outcomes[1].books() == Books { raised: 84_000, spent: 705, contacts: 705 }
  expect outcomes[1].net() == 83_295
  expect outcomes[1].net_in_year(0) == 8325 and outcomes[1].net_in_year(9) == 8330

  end = outcomes[1].last_month()
  expect end.census.remaining() == 70 and end.opted_out == 5 and end.worn_out == 5
}

test "the groups' own results add up to the whole plan's" (seed: Int, percent: Percent) {
  plan = any_plan(seed)
  var total = Simulation.new(plan.calendars.size)
  for group in 0..plan.groups.size { total.add(simulate_plan(plan, percent, Scope { group })) }
  expect total.outcomes == simulate_plan(plan, percent).outcomes
}

test "a mix gives each group the results of its chosen calendar" (seed: Int, percent: Percent) {
  plan = any_plan(seed)
  mix = any_mix(plan)
  var total = Outcome.new()
  for group, calendar in mix {
    own = simulate_plan(plan, percent, Scope { group }).outcomes
    expect simulate_plan(plan, percent, Scope { group, mix }).outcomes == own + [own[calendar]]
    total.add(own[calendar])
  }

  expect simulate_plan(plan, percent, Scope { mix }).outcomes
    == simulate_plan(plan, percent).outcomes + [total]
}

test "each group keeps its size, wherever the parts of the work begin and end" {
  sizes = [each(1, 31, 32, 33), 1, each(1, 30, 64)]
  states: List<plans.GivingState> = [:monthly, :payment_failed, :lapsed]
  var plan = Plan { ..quiet_plan(quiet_group()), groups: [], calendars: [appeals("None", [])] }
  for at, supporters in sizes {
    plan.groups.push(Group { ..quiet_group(), supporters, starts_as: states[at] })
  }

  census = simulate_plan(plan, 100).outcomes[0].months[0].census
  expect states.map(state => census.in_state(state)) == sizes and census.one_time == 0
}

test "everyone is in one state each month" {
  for outcome in simulate_plan(small_example(), each(0, 100, 5000)).outcomes {
    for month in outcome.months {
      expect plans.GivingState.all.sum(state => month.census.in_state(state)) == 120
    }
  }
}

test "a calendar's outcome doesn't depend on its place or its rivals" {
  plan = small_example()
  outcomes = simulate_plan(plan, 100).outcomes
  calendars = [plan.calendars[2], plan.calendars[0], plan.calendars[2]]
  expect simulate_plan(Plan { ..plan, calendars }, 100).outcomes
    == [outcomes[2], outcomes[0], outcomes[2]]
  expect simulate_plan(Plan { ..plan, seed: 2 }, 100).outcomes != outcomes
}

test "gifts arrive at the stated rate" {
  var plan =
    quiet_plan(Group { ..quiet_group(), supporters: 1000, response: 0.1, lapsed_response: 0.1 })
  plan.calendars = [appeals("Twice", [6, 12])]

  // 20,000 appeals should bring 2,000 gifts of 50, with a standard deviation of 42 gifts.
  expect 1870 * 50 < simulate_plan(plan, 100).outcomes[0].books().raised < 2130 * 50
}

test "a March appeal has the same luck, whatever else a calendar sends" {
  group = Group { ..quiet_group(), supporters: 200, response: 0.3, lapsed_response: 0.3 }
  busy = [sending(:thank_you, every_month), sending(:monthly_ask, [3]), sending(:appeal, [2, 3])]
  calendars = [appeals("Alone", [3]), Calendar { name: "Busy", mailings: busy }]
  marches = simulate_plan(Plan { ..quiet_plan(group), calendars }, 100).outcomes.map(outcome => {
    List.filled_by(10, year => outcome.months[12 * year + 2].books.raised)
  })

  expect marches[0] == marches[1] and marches[0].all(raised => 0 < raised < 200 * 50)
}

test "a calendar's figures don't depend on whether its rivals thank gifts" (
  seed: Int,
  percent: Percent,
) {
  plan = any_plan(seed)
  outcomes = simulate_plan(plan, percent).outcomes
  for kept in 0..plan.calendars.size {
    var changed = copy plan
    for at, edit rival in changed.calendars {
      if at != kept { rival.thank_gifts = not rival.thank_gifts }
    }

    expect simulate_plan(changed, percent).outcomes[kept] == outcomes[kept]
  }
}

fn thanking_in_january(group: Group, sends: [plans.MailingKind]) -> Plan {
  mailings = sends.map(send => sending(send, [1]))
  calendars = [
    Calendar { name: "Without", mailings },
    Calendar { name: "With", mailings, thank_gifts: true },
  ]
  Plan { ..quiet_plan(group), calendars }
}

test "each thank-you for a yes is a new chance to opt out" {
  group = Group {
    ..quiet_group(),
    supporters: 4000,
    response: 1.0,
    monthly_response: 1.0,
    opt_out: 0.1,
  }

  plan = thanking_in_january(group, [:appeal, :appeal, :monthly_ask, :thank_you])

  // Seven contacts should lose 2,087 people, give or take 32. If two shared a roll, it would be
  // 1,874.
  expect 1990 < simulate_plan(plan, 100).outcomes[1].months[0].opted_out < 2184
}

test "thanking a yes doesn't change who would opt out at the calendar's own mailings" (seed: Int) {
  group = Group { ..quiet_group(), response: 1.0, opt_out: 0.3 }
  plan = Plan { ..thanking_in_january(group, [:appeal, :thank_you, :appeal, :thank_you]), seed }

  // The group is one person, whom the extra contacts may drive away but can never keep.
  opted_out = simulate_plan(plan, 100).outcomes.map(outcome => outcome.months[0].opted_out)
  expect opted_out[0] <= opted_out[1]
}

test "settings that have no upper limit work at their extremes" {
  var plan = small_example()
  plan.seed = each(Int.min_value(), Int.max_value())
  plan.assumptions.lapse_after_months = Int.max_value()
  plan.assumptions.cancel = 0.0
  plan.assumptions.payment_failure = 0.0
  for outcome in simulate_plan(plan, Int.max_value()).outcomes {
    expect outcome.last_month().census.remaining() == 120
  }
}
