// Runs every calendar on the same supporters, under one fatigue assumption.
import parallel
import ./contact_log { month_count }
import ./life { Figure, share }
import ./noise { Noise }
import ./outcome { Outcome, net_cents }
import ./plan { Group, Money, Percent, Plan }
import ./schedule { Schedule }
import ./scope { Scope, whole_plan }
import ./scores { Scores }
import ./supporter { Supporter }

// The work is always split the same way, so the result doesn't depend on the number of cores.
const part_count = 32

pub data Simulation {
  outcomes: List<Outcome>,  // one for each of the plan's calendars
  noise: Noise,
}

pub fn simulate_plan(plan: Plan, percent: Percent, scope: Scope = whole_plan) -> Simulation {
  // Every calendar's results count each of the scope's supporters once, and nobody else.
  spec first_id = headcount(plan.groups[..scope.group else 0])
  spec end_id = headcount(if scope.group is some(at) { plan.groups[..at + 1] } else { plan.groups })
  claim result.outcomes.size == plan.calendars.size
  claim every at, calendar in plan.calendars {
    covers(result.outcomes[at], plan, percent, Schedule.new(calendar), first_id, end_id)
  }

  schedules = plan.calendars.map(calendar => Schedule.new(calendar))
  first = scope.first_supporter(plan)
  count = scope.supporters(plan)

  // A proof can't follow `parallel.fold`, so the parts are joined in a plain loop.
  parts = parallel.filled_by(part_count, part => {
    end = first + part_start(count, part + 1)
    simulate_part(plan, percent, schedules, first + part_start(count, part), end)
  })

  var whole = Simulation.new(schedules.size)
  for done, part in parts {
    invariant whole.outcomes.size == schedules.size
    invariant every at, schedule in schedules {
      covers(whole.outcomes[at], plan, percent, schedule, first, first + part_start(count, done))
    }

    whole.add(part)
  }

  whole
}

fn part_start(count: Int, part: Int) -> Int { count * part / part_count }

// Simulates the supporters numbered from `first` up to `end`.
fn simulate_part(
  plan: Plan,
  percent: Percent,
  schedules: [Schedule],
  first: Int,
  end: Int,
) -> Simulation {
  require 0 <= first <= end
  claim result.outcomes.size == schedules.size
  claim every at, schedule in schedules {
    covers(result.outcomes[at], plan, percent, schedule, first, end)
  }

  var part = Simulation.new(schedules.size)
  for id in first..end {
    invariant part.outcomes.size == schedules.size
    invariant every at, schedule in schedules {
      covers(part.outcomes[at], plan, percent, schedule, first, id)
    }

    part.follow(Supporter.new(plan, group_of(plan, id), id, percent), schedules)
  }

  part
}

pub fn Simulation.new(calendar_count: Size) -> Simulation {
  Simulation {
    outcomes: List.filled(calendar_count, Outcome.new()),
    noise: Noise.new(calendar_count),
  }
}

// Each calendar gets its own copy of the same supporter. `weight` is their share in the noise.
pub fn Simulation.follow(
  edit self,
  supporter: Supporter,
  schedules: [Schedule],
  weight: F64 = 1.0,
) {
  require schedules.size == @outcomes.size
  claim @outcomes.size == old @outcomes.size
  claim every at, schedule in schedules {
    @outcomes[at].has_gained((old self).outcomes[at], supporter, schedule)
  }

  var nets = List<Money>()
  for at, schedule in schedules { nets.push(@outcomes[at].follow(supporter, schedule)) }
  @noise.record(nets, weight)
}

fn Simulation.add(edit self, other: Simulation) {
  require other.outcomes.size == @outcomes.size
  claim @outcomes.size == old @outcomes.size
  claim every at, outcome in @outcomes {
    outcome.is_sum_of((old self).outcomes[at], other.outcomes[at])
  }

  for at, outcome in other.outcomes { @outcomes[at].add(outcome) }
  @noise.add(other.noise)
}

// `reruns` is a second estimate of luck, which counts where it's the larger.
pub fn Simulation.scores(self, reruns: Noise) -> Scores {
  // Calendars are scored by ten years of net income.
  claim result.nets.size == @outcomes.size
  claim every at, outcome in @outcomes { result.nets[at].units == net_cents(outcome.months) }

  // Whether a lead is close is judged by both estimates of luck.
  claim result == Scores.new(result.nets, @noise.widened_to(reruns))

  Scores.new(@outcomes.map(outcome => outcome.net()), @noise.widened_to(reruns))
}

// Supporters are numbered from 0, one group after another.
fn group_of(plan: Plan, id: Int) -> read Group {
  // Each group has as many of the numbers as it has supporters.
  claim every at, group in plan.groups {
    if 0 <= id - headcount(plan.groups[..at]) < group.supporters { identical(result, group) }
  }

  var end = 0
  for group in plan.groups {
    end += group.supporters
    if id < end { return group }
  }

  panic("every id is in a group")
}

spec fn headcount(groups: [Group]) -> Int { groups.sum(group => group.supporters) }

// Whether each of an outcome's figures is the total over the supporters from `first` up to `end`.
spec fn covers(
  outcome: Outcome,
  plan: Plan,
  percent: Percent,
  schedule: Schedule,
  first: Int,
  end: Int,
) -> Bool {
  outcome.supporters == end - first and every month in 0..month_count {
    every figure: Figure {
      outcome.months[month].figure(figure) == range_list(first, end).sum(id => {
        if 0 <= id <= Int.max_value() and person(plan, id, percent) is some(start) {
          share(start, schedule, month, figure)
        } else {
          0
        }
      })
    }
  }
}

// Only claims call this. The result is optional because a proof takes it as none after a panic.
fn person(plan: Plan, id: Int, percent: Percent) -> Supporter? {
  Supporter.new(plan, group_of(plan, id), id, percent)
}
