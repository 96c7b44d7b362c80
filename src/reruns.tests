import ./plan { Group, as_assumed }
import ./samples { appeals, quiet_group, quiet_plan }
import ./simulation { simulate_plan }

// Each person has an even chance of giving 50 to each of ten appeals.
fn coin_tossers(sizes: [Int]) -> Plan {
  groups = sizes.map(supporters => {
    Group { ..quiet_group(), supporters, response: 0.5, lapsed_response: 0.5 }
  })

  calendars = [appeals("None", []), appeals("Yearly", [12])]
  Plan { ..quiet_plan(quiet_group()), groups, calendars }
}

// Whether the limit of luck is within a fifth of what it is for this many of those people.
fn is_noise_of(noise: Noise, people: Int) -> Bool {
  cents = 2.0 * 5000.0 * (F64(people) * 10.0 / 4.0).sqrt()
  is_explained(noise, 0.8 * cents) and not is_explained(noise, 1.2 * cents)
}

fn is_explained(noise: Noise, cents: F64) -> Bool {
  noise.could_explain(1, 0, Money.units(cents.round().to_int() else panic("it's small")))
}

test "a group of up to 4,000 counts once, however often it's rerun, and a larger one isn't rerun" {
  supporters = each(1, 4, 5, 1000, 1001, 2000, 2001, 4000, 4001)
  noise = rerun_noise(coin_tossers([supporters]), as_assumed)
  expect if supporters <= 4000 { is_noise_of(noise, supporters) } else { noise == Noise.new(2) }
}

test "groups of every size count once in the whole, with their own people and their reruns" {
  plan = coin_tossers(List.filled(1000, 4) + [4001, 2000, 2001])
  own = simulate_plan(plan, as_assumed).survey.noise
  expect is_noise_of(own, 8002) and is_noise_of(own.plus(rerun_noise(plan, as_assumed)), 12_002)
}

test "the handfuls share 8,000 new people, but each is rerun 8 to 100 times" {
  (count, reruns) = each((1, 100), (20, 100), (21, 95), (250, 8), (1000, 8))
  expect handful_reruns(coin_tossers(List.filled(count, 4) + [5])) == reruns
}

// Each group is the only one of its size, so no sum of floats depends on its order.
test "a group's reruns are the ones that it has in the whole plan, whatever the others' sizes" {
  plan = coin_tossers([4001, 3, each(5, 1001, 2001)])
  var total = Noise.new(2)
  for group in 0..plan.groups.size { total.add(rerun_noise(plan, 100, Scope { group })) }
  expect total == rerun_noise(plan, 100) and total != Noise.new(2)
}

test "a lead is at stake if over a tenth of the reruns, rounded up, would undo it" {
  (count, allowed) = each((100, 10), (95, 10), (8, 1))
  var handfuls = Handfuls.new(2, count)
  handfuls.add_nets(0, [50, 0])
  for run in 1..=count {
    handfuls.add_nets(run, [if run <= allowed { 20 } else { 50 }, 0])
  }

  expect handfuls.setback(0, 1) == 0
  handfuls.add_nets(count, [0, 10])
  expect handfuls.setback(0, 1) == 10 and handfuls.setback(1, 0) == 0
}
