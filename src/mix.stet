// Chooses a calendar for each group, with fatigue as assumed.
import parallel
import ./noise { Noise }
import ./plan { Money, Plan, as_assumed }
import ./reruns { rerun_noise }
import ./scope { Scope }
import ./simulation { simulate_plan }

// What each of the plan's calendars nets from one group, and how much of each gap could be luck.
pub data GroupResult { nets: List<Money>, noise: Noise }

// Calendars are known by their place in the plan.
pub type Mix {
  pub readonly groups: List<GroupResult>,
  pub readonly start: Int,
  pub readonly chosen: List<Int>,  // one calendar for each group
}

pub fn choose_mix(plan: Plan) -> Mix {
  groups = parallel.filled_by(plan.groups.size, group => group_result(plan, group))
  Mix.new(groups, plan.calendars.size)
}

fn group_result(plan: Plan, group: Int) -> GroupResult {
  simulation = simulate_plan(plan, as_assumed, Scope { group })
  GroupResult {
    nets: simulation.outcomes.map(outcome => outcome.net()),
    noise: simulation.noise.widened_to(rerun_noise(plan, as_assumed, Scope { group })),
  }
}

fn Mix.new(take groups: List<GroupResult>, calendar_count: Size) -> Mix {
  totals = List.filled_by(calendar_count, calendar => groups.sum(group => group.nets[calendar]))
  start = totals.find_max_by(net => net) else panic("a plan has calendars")
  chosen = groups.map(group => group.choose(start))
  Mix { groups, start, chosen }
}

fn GroupResult.choose(self, start: Int) -> Int {
  var best = start
  for calendar, net in @nets {
    if net > @nets[best] and not @noise.could_explain(calendar, start, net - @nets[start]) {
      best = calendar
    }
  }

  best
}

// Returns none if no group switches, since the mix would only repeat the starting calendar.
pub fn Mix.to_test(self) -> List<Int>? {
  if @chosen.any(calendar => calendar != @start) { @chosen } else { none }
}
