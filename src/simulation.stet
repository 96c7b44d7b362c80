// Runs every calendar on the same supporters, under one fatigue assumption.
import parallel
import ./contact_log { month_count }
import ./life { Figure }
import ./lineup { Lineup }
import ./outcome { Outcome }
import ./plan { Money, Percent, Plan }
import ./scope { Scope, whole_plan }
import ./supporter { Appeals, Supporter }
import ./survey { Survey }
import ./tally { Tally, first_id, headcount }

// The work is always split the same way, so the result doesn't depend on the number of cores.
const part_count = 32

pub data Simulation {
  outcomes: List<Outcome>,  // one for each calendar in the lineup
  survey: Survey,
}

pub fn simulate_plan(plan: Plan, percent: Percent, scope: Scope = whole_plan) -> Simulation {
  // Every calendar's results count each of the scope's supporters once, and nobody else.
  spec first_group = scope.group else 0
  spec end_group = if scope.group is some(at) { at + 1 } else { plan.groups.size }
  claim result.outcomes.size == plan.calendars.size + if scope.mix is none { 0 } else { 1 }
  claim every at, outcome in result.outcomes {
    covers(
      outcome,
      plan,
      percent,
      scope.mix,
      at,
      first_id(plan, first_group),
      first_id(plan, end_group),
    )
  }

  lineup = Lineup.new(plan, scope.mix)
  first = scope.first_supporter(plan)
  count = scope.supporters(plan)

  // A proof can't follow `parallel.fold`, so the parts are joined in a plain loop.
  parts = parallel.filled_by(part_count, part => {
    end = first + part_start(count, part + 1)
    simulate_part(plan, percent, lineup, first + part_start(count, part), end)
  })

  var whole = Simulation.new(lineup.size())
  for done, part in parts {
    invariant whole.outcomes.size == lineup.size()
    invariant every at, outcome in whole.outcomes {
      covers(outcome, plan, percent, lineup.mix, at, first, first + part_start(count, done))
    }

    spec middle = first + part_start(count, done)
    spec end = first + part_start(count, done + 1)
    prove first <= middle <= end
    prove every at, outcome in part.outcomes {
      covers(outcome, plan, percent, lineup.mix, at, middle, end)
    }

    whole.add(part)
  }

  whole
}

fn part_start(count: Int, part: Int) -> Int { count * part / part_count }

// Simulates the supporters numbered from `first` up to `end`.
fn simulate_part(plan: Plan, percent: Percent, lineup: Lineup, first: Int, end: Int) -> Simulation {
  require 0 <= first <= end
  proved require lineup.is_for(plan)
  claim result.outcomes.size == lineup.size()
  claim every at, outcome in result.outcomes {
    covers(outcome, plan, percent, lineup.mix, at, first, end)
  }

  var part = Simulation.new(lineup.size())
  for id in first..end {
    invariant every at, outcome in part.outcomes {
      covers(outcome, plan, percent, lineup.mix, at, first, id)
    }

    group = group_of(plan, id)
    part.follow(Supporter.new(plan, plan.groups[group], id, percent), plan, group, lineup)
  }

  part
}

fn Simulation.new(calendar_count: Size) -> Simulation {
  Simulation {
    outcomes: List.filled(calendar_count, Outcome.new()),
    survey: Survey.new(calendar_count),
  }
}

// Each calendar gets its own copy of the same supporter.
fn Simulation.follow(edit self, supporter: Supporter, plan: Plan, group: Int, lineup: Lineup) {
  require lineup.size() == @outcomes.size
  claim @outcomes.size == old @outcomes.size
  claim every at, outcome in @outcomes {
    lineup.sent(at, group) is some(schedule)
      and outcome.has_gained((old self).outcomes[at], supporter, schedule)
  }

  var nets = List<Money>(), appeals = List<Appeals>()
  for at in 0..lineup.size() {
    var follower = copy supporter
    nets.push(@outcomes[at].follow(edit follower, lineup.schedule(at, group)))
    appeals.push(follower.appeals)
  }

  @survey.record(group, plan.groups[group], nets, appeals)
}

fn Simulation.add(edit self, other: Simulation) {
  require other.outcomes.size == @outcomes.size
  claim @outcomes.size == old @outcomes.size
  claim every at, outcome in @outcomes {
    outcome.is_sum_of((old self).outcomes[at], other.outcomes[at])
  }

  for at, outcome in other.outcomes { @outcomes[at].add(outcome) }
  @survey.add(other.survey)
}

// Supporters are numbered from 0, one group after another.
pub fn group_of(plan: Plan, id: Int) -> Int {
  // Each group has as many of the numbers as it has supporters.
  claim every at, group in plan.groups {
    if 0 <= id - headcount(plan.groups[..at]) < group.supporters { result == at }
  }

  var end = 0
  for at, group in plan.groups {
    end += group.supporters
    if id < end { return at }
  }

  panic("every id is in a group")
}

// Whether each of an outcome's figures is the total over the supporters from `first` up to `end`.
pub spec fn covers(
  outcome: Outcome,
  plan: Plan,
  percent: Percent,
  mix: List<Int>?,
  calendar: Int,
  first: Int,
  end: Int,
) -> Bool {
  outcome.supporters == end - first and every month in 0..month_count {
    every figure: Figure {
      outcome.months[month].figure(figure)
        == Tally { plan, percent, mix, calendar, month, figure }.over(first, end)
    }
  }
}
