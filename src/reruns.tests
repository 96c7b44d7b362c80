import ./plan { Group }
import ./samples { appeals, quiet_group, quiet_plan }

// Ten appeals are answered by nobody, so each person differs by exactly 10 between the calendars.
test "a group of up to 4,000 counts once, however often it's rerun, and a larger one isn't rerun" {
  supporters = each(1, 1000, 1001, 2000, 2001, 4000, 4001)
  calendars = [appeals("None", []), appeals("Yearly", [12])]
  plan = Plan { ..quiet_plan(Group { ..quiet_group(), supporters }), calendars }
  var once = Noise.new(2)
  if supporters <= 4000 { once.record([0, -10], F64(supporters)) }
  expect rerun_noise(plan, 100) == once
}
