import ./plan { Group }
import ./samples { appeals, quiet_group, quiet_plan }

// Ten appeals are answered by nobody, so each person differs by exactly 10 between the calendars.
test "a group of up to 4,000 counts once, however often it's rerun, and a larger one isn't rerun" {
  supporters = each(1, 1000, 1001, 2000, 2001, 4000, 4001)
  calendars = [appeals("None", []), appeals("Yearly", [12])]
  plan = Plan { ..quiet_plan(Group { ..quiet_group(), supporters }), calendars }
  var once = Noise.new(2)
  if supporters <= 4000 { once.record([0, -10], F64(supporters)) }
  expect rerun_noise(plan, 100) == once
}

// Gifts are small and all alike, so the sums are exact.
test "a group's reruns are the ones that it has in the whole plan, whatever the others' sizes" {
  calendars = [appeals("None", []), appeals("Yearly", [12])]
  groups = [4001, 3, 1001, 2001].map(supporters => {
    Group { ..quiet_group(), supporters, response: 0.3, lapsed_response: 0.1 }
  })

  plan = Plan { ..quiet_plan(quiet_group()), groups, calendars }
  var total = Noise.new(2)
  for group in 0..groups.size { total.add(rerun_noise(plan, 100, Scope { group })) }
  expect total == rerun_noise(plan, 100) and total != Noise.new(2)
}
