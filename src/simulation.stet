// Runs every calendar on the same supporters, under one fatigue assumption.
import parallel
import ./outcome { Outcome }
import ./plan { Group, Percent, Plan }
import ./schedule { Schedule }
import ./supporter { Supporter }

// The work is always split the same way, so the result doesn't depend on the number of cores.
const part_count = 32

// Returns an outcome for each of the plan's calendars.
pub fn simulate_plan(plan: Plan, fatigue_percent: Percent) -> List<Outcome> {
  schedules = plan.calendars.map(calendar => Schedule.new(calendar))
  parallel.fold(
    plan.supporters(),
    part_count,
    List.filled(schedules.size, Outcome.new()),
    (edit outcomes, id) => {
      group = group_of(plan, id)
      for at, schedule in schedules {
        outcomes[at].follow(Supporter.new(plan, group, id, fatigue_percent), schedule)
      }
    },
    (edit outcomes, take later) => {
      for at, outcome in later { outcomes[at].add(outcome) }
    },
  )
}

// Supporters are numbered from 0, one group after another.
fn group_of(plan: Plan, id: Int) -> read Group {
  var end = 0
  for group in plan.groups {
    end += group.supporters
    if id < end { return group }
  }

  panic("every id is in a group")
}
