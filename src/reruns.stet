// What new people show about luck, in the smaller groups.
//
// A rare, large event, such as a major donor's gift or cancellation, may happen to nobody in a
// small group, whose own results then show no sign of it. So each such group is run again with new
// people and new luck. They count only toward this estimate, and never toward a result.
import parallel
import ./contact_log { month_count }
import ./lineup { Lineup }
import ./noise { HandfulRuns }
import ./plan { Money, Percent, Plan }
import ./sample { Sample }
import ./schedule { Schedule }
import ./scope { Scope, whole_plan }
import ./supporter { Supporter }
import ./variance { Variances, sampling_for }

// A handful says little about its own luck, so it's rerun more often than other groups. All of a
// plan's handfuls share their new people, so that a plan of very many isn't slowed down.
const new_people_for_handfuls = 8000
const fewest_handful_reruns = 8
const most_handful_reruns = 100

// The handfuls are always split the same way, so the result doesn't depend on the number of cores.
const batch_count = 8

pub data Reruns { variances: Variances, handfuls: HandfulRuns }

pub fn Reruns.new(calendar_count: Size, handful_reruns: Int = 0) -> Reruns {
  Reruns {
    variances: Variances.new(calendar_count),
    handfuls: HandfulRuns.new(calendar_count, handful_reruns),
  }
}

fn Reruns.add(edit self, other: Reruns) {
  @variances.add(other.variances)
  @handfuls.add(other.handfuls)
}

fn handful_rerun_count(plan: Plan) -> Int {
  people = plan.groups.sum(group => {
    if sampling_for(group.supporters).reruns is :pooled { Int(group.supporters) } else { 0 }
  })

  (new_people_for_handfuls / people).clamp(fewest_handful_reruns, most_handful_reruns)
}

// What every run of a group has in common.
data Runner { plan: read Plan, percent: Percent, lineup: Lineup, headcount: Int }

// A group's place in the plan, and the number of its first supporter.
data Place { group: Int, first_id: Int }

pub fn rerun_groups(plan: Plan, percent: Percent, scope: Scope = whole_plan) -> Reruns {
  runner = Runner {
    plan,
    percent,
    lineup: Lineup.new(plan, scope.mix),
    headcount: plan.supporters(),
  }

  var handfuls = List<Place>(), small = List<(Place, Int)>()
  var first_id = scope.first_supporter(plan)
  for at, group in scope.groups(plan) {
    place = Place { group: scope.first_group() + at, first_id }
    match sampling_for(group.supporters).reruns {
      :pooled => handfuls.push(place)
      :averaged(count) => small.push((place, count))
      :not_rerun => {}
    }

    first_id += group.supporters
  }

  var reruns = runner.pooled(handfuls)
  reruns.variances.add(runner.averaged(small))
  reruns
}

// A handful's own people and those of all its reruns make one sample.
fn Runner.pooled(self, groups: [Place]) -> Reruns {
  if groups.is_empty() { return Reruns.new(@lineup.size()) }

  count = handful_rerun_count(@plan)
  batches = groups.chunks(groups.size.ceil_div(batch_count)).list()
  parts = parallel.map(batches, batch => {
    var part = Reruns.new(@lineup.size(), count)
    for place in batch {
      var pooled = Sample.new(@lineup.size())
      for run in 0..=count {
        sample = @run(place, run)
        part.handfuls.record(run, sample.nets)
        pooled.add(sample)
      }

      supporters = @plan.groups[place.group].supporters
      part.variances.record(:handful_pooled, (a, b) => F64(supporters) * pooled.variance(a, b))
    }

    part
  })

  var whole = Reruns.new(@lineup.size(), count)
  for part in parts { whole.add(part) }
  whole
}

// Each group comes with how often it's rerun, and its estimate is the average of those reruns'.
fn Runner.averaged(self, groups: [(Place, Int)]) -> Variances {
  most = groups.map(((_, count)) => count).max() else return Variances.new(@lineup.size())
  parts = parallel.filled_by(most, rerun => {
    var part = Variances.new(@lineup.size())
    for (place, count) in groups {
      if rerun >= count { continue }
      sample = @run(place, rerun + 1)
      part.record(
        :small_averaged,
        (a, b) => F64(sample.people) * sample.variance(a, b) / F64(count),
      )
    }

    part
  })

  var whole = Variances.new(@lineup.size())
  for part in parts { whole.add(part) }
  whole
}

// Run 0 has the group's own people. Each later one's are numbered on from the last's, so that
// nobody's luck is used twice.
fn Runner.run(self, place: Place, run: Int) -> Sample {
  group = @plan.groups[place.group]
  first = place.first_id + run * @headcount
  var sample = Sample.new(@lineup.size())
  for id in first..first + group.supporters {
    sample.record(List.filled_by(@lineup.size(), calendar => {
      supporter = Supporter.new(@plan, group, id, @percent)
      net_from(supporter, @lineup.schedule(calendar, place.group))
    }))
  }

  sample
}

fn net_from(take supporter: Supporter, schedule: Schedule) -> Money {
  var net: Money = 0
  for month in 0..month_count { net += supporter.live(month, schedule).net() }
  net
}
