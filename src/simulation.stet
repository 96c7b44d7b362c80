// Runs every calendar on the same supporters, under one fatigue assumption.
import parallel
import ./noise { Noise }
import ./outcome { Outcome }
import ./plan { Group, Money, Percent, Plan }
import ./schedule { Schedule }
import ./scores { Scores }
import ./supporter { Supporter }

// The work is always split the same way, so the result doesn't depend on the number of cores.
const part_count = 32

pub data Simulation {
  outcomes: List<Outcome>,  // one for each of the plan's calendars
  noise: Noise,
}

pub fn simulate_plan(plan: Plan, fatigue_percent: Percent) -> Simulation {
  schedules = plan.calendars.map(calendar => Schedule.new(calendar))
  empty = Simulation {
    outcomes: List.filled(schedules.size, Outcome.new()),
    noise: Noise.new(schedules.size),
  }

  parallel.fold(
    plan.supporters(),
    part_count,
    empty,
    (edit part, id) => part.follow(
      Supporter.new(plan, group_of(plan, id), id, fatigue_percent),
      schedules,
    ),
    (edit part, take later) => part.add(later),
  )
}

// Each calendar gets its own copy of the same supporter.
fn Simulation.follow(edit self, supporter: Supporter, schedules: [Schedule]) {
  var nets = List<Money>()
  for at, schedule in schedules { nets.push(@outcomes[at].follow(supporter, schedule)) }
  @noise.record(nets)
}

fn Simulation.add(edit self, other: Simulation) {
  for at, outcome in other.outcomes { @outcomes[at].add(outcome) }
  @noise.add(other.noise)
}

pub fn Simulation.scores(self) -> Scores {
  Scores.new(@outcomes.map(outcome => outcome.net()), @noise)
}

// Supporters are numbered from 0, one group after another.
fn group_of(plan: Plan, id: Int) -> read Group {
  var end = 0
  for group in plan.groups {
    end += group.supporters
    if id < end { return group }
  }

  panic("every id is in a group")
}
