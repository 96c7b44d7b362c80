// A second estimate of luck, for the small groups.
//
// A rare, large event, such as a major donor's gift or cancellation, may happen to nobody in a
// small group, whose own results then show no sign of it. So each such group is run again with new
// people and new luck. They count only toward this estimate, and never toward a result.
import parallel
import ./lineup { Lineup }
import ./noise { Noise }
import ./plan { Headcount, Percent, Plan }
import ./scope { Scope, whole_plan }
import ./simulation { Simulation }
import ./supporter { Supporter }

const most_reruns = 8

// This adds at most 8,000 people for a group. Dividing by a power of two doesn't round.
table rerun_count(supporters: Headcount) -> Int {
  1..=1000    => most_reruns
  1001..=2000 => 4
  2001..=4000 => 2
  else        => 0
}

// The noise that the small groups make, averaged over their reruns.
pub fn rerun_noise(plan: Plan, percent: Percent, scope: Scope = whole_plan) -> Noise {
  lineup = Lineup.new(plan, scope.mix)
  headcount = plan.supporters()
  first = scope.first_supporter(plan)
  parts = parallel.filled_by(most_reruns, rerun => {
    // Each rerun's people are numbered on from the last's, so that nobody's luck is used twice.
    run_again(plan, percent, scope, lineup, rerun, first + (rerun + 1) * headcount)
  })

  var whole = Noise.new(lineup.size())
  for part in parts { whole.add(part) }
  whole
}

fn run_again(
  plan: Plan,
  percent: Percent,
  scope: Scope,
  lineup: Lineup,
  rerun: Int,
  first_id: Int,
) -> Noise {
  var simulation = Simulation.new(lineup.size())
  var first = first_id
  for at, group in scope.groups(plan) {
    count = rerun_count(group.supporters)
    if rerun < count {
      for id in first..first + group.supporters {
        supporter = Supporter.new(plan, group, id, percent)
        simulation.follow(supporter, scope.first_group() + at, lineup, 1.0 / F64(count))
      }
    }

    first += group.supporters
  }

  simulation.noise
}
