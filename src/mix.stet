// Chooses a calendar for each group, with fatigue as assumed.
part mix_proofs

import parallel
import ./lineup { own_calendar }
import ./noise { Noise }
import ./outcome { net_cents }
import ./plan { Money, Plan, as_assumed }
import ./reruns { rerun_noise }
import ./scope { Scope }
import ./simulation { Simulation, simulate_plan }
import ./tally { first_id, group_net, net_is_tallied, net_over, nets_add_up }

// What each of the plan's calendars nets from one group, and how much of each gap could be luck.
pub data GroupResult { nets: List<Money>, noise: Noise }

// Calendars are known by their place in the plan.
pub type Mix {
  pub readonly groups: List<GroupResult>,
  pub readonly start: Int,
  pub readonly chosen: List<Int>,  // one calendar for each group
}
  claim @chosen.size == @groups.size

  // Nobody is switched to a calendar that does no better for them.
  claim every at, group in @groups {
    @chosen[at] == @start or group.cents(@chosen[at]) > group.cents(@start)
  }

// The cents that one calendar nets from all of these groups.
pub spec fn total_net(groups: [GroupResult], calendar: Int) -> Int {
  groups.sum(group => group.cents(calendar))
}

pub spec fn GroupResult.cents(self, calendar: Int) -> Int {
  if @nets.get(calendar) is some(net) { net.units } else { 0 }
}

// Whether `start` nets the most of the first `count` calendars, and is the first that does.
pub spec fn is_best_start(groups: [GroupResult], count: Int, start: Int) -> Bool {
  0 <= start < count and every rival in 0..count {
    total_net(groups, rival) < total_net(groups, start)
      or (total_net(groups, rival) == total_net(groups, start) and start <= rival)
  }
}

// A group switches only to a calendar that beats the start by more than luck. It takes the one of
// those that nets the most, or the first if they tie.
spec fn GroupResult.is_best_choice(self, start: Int, chosen: Int) -> Bool {
  0 <= start < @nets.size
    and 0 <= chosen < @nets.size
    and (chosen == start or @is_better(chosen, start) == true)
    and every rival, net in @nets {
      if @is_better(rival, start) == true {
        net < @nets[chosen] or (net == @nets[chosen] and chosen <= rival)
      }
    }
}

pub fn choose_mix(plan: Plan) -> Mix {
  claim result.groups.size == plan.groups.size
  claim every at, group in result.groups { identical(group, group_result(plan, at)) }
  claim every at, group in result.groups {
    every calendar in 0..plan.calendars.size {
      group.cents(calendar) == group_net(plan, calendar, at)
    }
  }

  claim is_best_start(result.groups, plan.calendars.size, result.start)
  claim every at, group in result.groups { group.is_best_choice(result.start, result.chosen[at]) }

  groups = parallel.filled_by(plan.groups.size, group => group_result(plan, group))
  Mix.new(groups, plan.calendars.size)
}

fn group_result(plan: Plan, group: Int) -> GroupResult {
  // A group is judged as `--group` judges it, by its own people and reruns with fatigue as assumed.
  spec own = simulate_plan(plan, as_assumed, Scope { group })
  claim result.nets.size == plan.calendars.size
  claim every at in 0..plan.calendars.size { result.cents(at) == group_net(plan, at, group) }
  claim identical(result.noise, own.survey.noise.plus(rerun_noise(plan, as_assumed, Scope {
    group,
  })))

  simulation = simulate_plan(plan, as_assumed, Scope { group })
  prove every at, outcome in simulation.outcomes {
    net_cents(outcome.months) == group_net(plan, at, group)
  } by {
    net_is_tallied(outcome, plan, none, at, first_id(plan, group), first_id(plan, group + 1))
  }

  GroupResult {
    nets: simulation.outcomes.map(outcome => outcome.net()),
    noise: simulation.survey.noise.plus(rerun_noise(plan, as_assumed, Scope { group })),
  }
}

fn Mix.new(take groups: List<GroupResult>, calendar_count: Size) -> Mix {
  claim identical(result.groups, old groups)
  claim is_best_start(result.groups, calendar_count, result.start)
  claim every at, group in result.groups { group.is_best_choice(result.start, result.chosen[at]) }

  totals = List.filled_by(calendar_count, calendar => groups.sum(group => group.nets[calendar]))
  start = totals.find_max_by(net => net) else panic("a plan has calendars")
  chosen = groups.map(group => group.choose(start))
  Mix { groups, start, chosen }
}

// Whether `calendar` nets more than `start`, by more than luck.
fn GroupResult.beats(self, calendar: Int, start: Int) -> Bool {
  // Other claims call this, so they wouldn't notice a slip in it.
  claim result
    == (@nets[calendar] > @nets[start]
      and not @noise.could_explain(calendar, start, @nets[calendar] - @nets[start]))

  gain = @nets[calendar] - @nets[start]
  gain > 0 and not @noise.could_explain(calendar, start, gain)
}

// Only claims call this. The result is optional because a proof takes it as none after a panic.
fn GroupResult.is_better(self, calendar: Int, start: Int) -> Bool? { @beats(calendar, start) }

fn GroupResult.choose(self, start: Int) -> Int {
  require 0 <= start < @nets.size
  claim @is_best_choice(start, result)

  var best = start
  for calendar, net in @nets {
    invariant 0 <= best < @nets.size
      and (best == start or (best < calendar and @beats(best, start)))

    // So far, `best` is the first of the highest among those that beat the start.
    invariant every rival in 0..calendar {
      if @beats(rival, start) {
        @nets[rival] < @nets[best] or (@nets[rival] == @nets[best] and best <= rival)
      }
    }

    if @beats(calendar, start) and net > @nets[best] { best = calendar }
  }

  best
}

// Returns none if no group switches, since the mix would only repeat the starting calendar.
pub fn Mix.to_test(self) -> List<Int>? {
  claim result
    == if every calendar in @chosen { calendar == @start } { none } else { some(@chosen) }

  if @chosen.any(calendar => calendar != @start) { @chosen } else { none }
}
