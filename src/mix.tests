import ./model { plain_mix }
import ./noise { noise_of }
import ./plan { Group }
import ./random_plans { any_divided_plan, any_plan }
import ./samples { appeals, quiet_group, quiet_plan }

// Luck could explain a gap of up to twice the difference between two calendars' `swings`.
fn result_of(nets: [Money], swings: [Money] = [0, 0, 0]) -> Comparison {
  noise = noise_of(nets.size, (a, b) => F64((swings[a] - swings[b]).units).powi(2))
  Comparison { nets, noise }
}

test "groups start on the best calendar for them all, and a tie goes to the first" {
  expect Mix.new([result_of([9, 8, 0]), result_of([0, 8, 9])], 3).start == 1
  expect Mix.new([result_of([0, 1, 2]), result_of([0, 2, 1])], 3).start == 1
  expect Mix.new([result_of([-3, -2, -1])], 3).start == 2
}

test "a group switches only for a gain that luck can't explain" {
  expect choose(result_of([0, 10, 0], [0, 5, 0]), 0) == 0
  expect choose(result_of([0, 10.01, 0], [0, 5, 0]), 0) == 1
  expect choose(result_of([-100, 0, -100]), 1) == 1
  expect choose(result_of([7, 7, 7]), 2) == 2
}

test "it takes the best of those, even if that's no clear lead over the next, or isn't the top" {
  expect choose(result_of([0, 50, 51], [0, 5, -5]), 0) == 2
  expect choose(result_of([0, 50, 99], [0, 5, 60]), 0) == 1
  expect choose(result_of([99, 50, 0], [60, 5, 0]), 2) == 1
  expect choose(result_of([50, 0, 50]), 1) == 0
}

test "there's a mix to test only if some group switches" {
  expect Mix.new([result_of([9, 0, 0]), result_of([0, 0, 1])], 3).to_test() == [0, 2]
  expect Mix.new([result_of([9, 0, 0]), result_of([0, 0, 1], [0, 0, 1])], 3).to_test() is none
}

// Donors who answer every appeal make asking the starting calendar.
fn mix_with(prospects: Group, seed: Int) -> Mix {
  donors = Group { ..quiet_group(), supporters: 20, response: 1.0 }
  calendars = [appeals("Silent", []), appeals("Yearly", [12])]
  choose_mix(Plan { ..quiet_plan(donors), seed, groups: [prospects, donors], calendars })
}

test "people who never give switch, however few they are" {
  expect mix_with(Group { ..quiet_group(), supporters: each(1, 4, 5) }, seed: 1).chosen == [0, 1]
}

// Only the reruns show that these prospects give about one gift of 20,000 in ten years.
test "a group isn't dropped just because its rare large gift didn't come" {
  prospects = Group {
    ..quiet_group(),
    supporters: 50,
    gift: 20_000,
    response: 0.002,
    lapsed_response: 0.002,
  }

  mix = mix_with(prospects, seed: 2)
  expect mix.groups[0].nets == [0, -500] and mix.chosen == [1, 1]
}

// Returns whether any group switched.
fn expect_sound_mix(plan: Plan) -> Bool {
  mix = choose_mix(plan)
  expect (mix.start, mix.chosen) == plain_mix(plan)

  chosen = mix.to_test() else return false
  nets = simulate_plan(plan, 100, Scope { mix: chosen }).outcomes.map(outcome => outcome.net())
  expect nets[..plan.calendars.size].all(net => net < nets[plan.calendars.size])
  true
}

test "the mix is the plain model's, and nets more than any single calendar" (seed: Int) {
  _ = expect_sound_mix(any_plan(seed))
  _ = expect_sound_mix(any_divided_plan(seed))
}

test "that's tried on plans with a switch, and on plans without" {
  set_time_limit(480s)
  switches =
    List.filled_by(200, seed => any_divided_plan(seed)).count(plan => expect_sound_mix(plan))
  expect 20 <= switches <= 180
}
