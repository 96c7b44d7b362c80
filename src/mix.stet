// Chooses a calendar for each group, with fatigue as assumed.
part mix_proofs

import parallel
import ./comparison { Comparison, compare_calendars }
import ./lineup { own_calendar }
import ./outcome { net_cents }
import ./plan { Money, Plan, as_assumed }
import ./scope { Scope }
import ./simulation { Simulation, simulate_plan }
import ./tally { first_id, group_net, net_is_tallied, net_over, nets_add_up }

// Calendars are known by their place in the plan.
pub type Mix {
  pub readonly groups: List<Comparison>,  // the plan's calendars, compared in each group alone
  pub readonly start: Int,
  pub readonly chosen: List<Int>,  // one calendar for each group
}
  claim @chosen.size == @groups.size

  // Nobody is switched to a calendar that does no better for them.
  claim every at, group in @groups {
    @chosen[at] == @start or group.cents(@chosen[at]) > group.cents(@start)
  }

// The cents that one calendar nets from all of these groups.
pub spec fn total_net(groups: [Comparison], calendar: Int) -> Int {
  groups.sum(group => group.cents(calendar))
}

// Whether `start` nets the most of the first `count` calendars, and is the first that does.
pub spec fn is_best_start(groups: [Comparison], count: Int, start: Int) -> Bool {
  0 <= start < count and every rival in 0..count {
    total_net(groups, rival) < total_net(groups, start)
      or (total_net(groups, rival) == total_net(groups, start) and start <= rival)
  }
}

// A group switches only to a calendar that beats the start by more than luck. It takes the one of
// those that nets the most, or the first if they tie.
spec fn is_best_choice(group: Comparison, start: Int, chosen: Int) -> Bool {
  0 <= start < group.nets.size
    and 0 <= chosen < group.nets.size
    and (chosen == start or group.beats(chosen, start))
    and every rival, net in group.nets {
      if group.beats(rival, start) {
        net < group.nets[chosen] or (net == group.nets[chosen] and chosen <= rival)
      }
    }
}

pub fn choose_mix(plan: Plan) -> Mix {
  claim result.groups.size == plan.groups.size
  claim every at, group in result.groups { identical(group, group_result(plan, at)) }
  claim every at, group in result.groups {
    every calendar in 0..plan.calendars.size {
      group.cents(calendar) == group_net(plan, calendar, at)
    }
  }

  claim is_best_start(result.groups, plan.calendars.size, result.start)
  claim every at, group in result.groups { is_best_choice(group, result.start, result.chosen[at]) }

  groups = parallel.filled_by(plan.groups.size, group => group_result(plan, group))
  Mix.new(groups, plan.calendars.size)
}

fn group_result(plan: Plan, group: Int) -> Comparison {
  // A group is judged as `--group` judges it, by its own people and reruns with fatigue as assumed.
  claim identical(result, compare_calendars(plan, as_assumed, Scope { group }))
  claim result.nets.size == plan.calendars.size
  claim every at in 0..plan.calendars.size { result.cents(at) == group_net(plan, at, group) }

  comparison = compare_calendars(plan, as_assumed, Scope { group })
  prove every at, outcome in simulate_plan(plan, as_assumed, Scope { group }).outcomes {
    net_cents(outcome.months) == group_net(plan, at, group)
  } by {
    net_is_tallied(outcome, plan, none, at, first_id(plan, group), first_id(plan, group + 1))
  }

  comparison
}

fn Mix.new(take groups: List<Comparison>, calendar_count: Size) -> Mix {
  claim identical(result.groups, old groups)
  claim is_best_start(result.groups, calendar_count, result.start)
  claim every at, group in result.groups { is_best_choice(group, result.start, result.chosen[at]) }

  totals = List.filled_by(calendar_count, calendar => groups.sum(group => group.nets[calendar]))
  start = totals.find_max_by(net => net) else panic("a plan has calendars")
  chosen = groups.map(group => choose(group, start))
  Mix { groups, start, chosen }
}

fn choose(group: Comparison, start: Int) -> Int {
  require 0 <= start < group.nets.size
  claim is_best_choice(group, start, result)

  var best = start
  for calendar, net in group.nets {
    invariant 0 <= best < group.nets.size
      and (best == start or (best < calendar and group.beats(best, start)))

    // So far, `best` is the first of the highest among those that beat the start.
    invariant every rival in 0..calendar {
      if group.beats(rival, start) {
        group.nets[rival] < group.nets[best]
          or (group.nets[rival] == group.nets[best] and best <= rival)
      }
    }

    if group.beats(calendar, start) and net > group.nets[best] { best = calendar }
  }

  best
}

// Returns none if no group switches, since the mix would only repeat the starting calendar.
pub fn Mix.to_test(self) -> List<Int>? {
  claim result
    == if every calendar in @chosen { calendar == @start } { none } else { some(@chosen) }

  if @chosen.any(calendar => calendar != @start) { @chosen } else { none }
}
