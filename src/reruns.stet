// What new people show about luck, in the smaller groups.
//
// A rare, large event, such as a major donor's gift or cancellation, may happen to nobody in a
// small group, whose own results then show no sign of it. So each such group is run again with new
// people and new luck. They count only toward this estimate, and never toward a result.
import parallel
import ./contact_log { month_count }
import ./lineup { Lineup }
import ./noise { Noise }
import ./plan { Headcount, Money, Percent, Plan }
import ./sample { Sample }
import ./schedule { Schedule }
import ./scope { Scope, whole_plan }
import ./supporter { Supporter }

const usual_reruns = 8

// A small group holds how often it's rerun.
pub type GroupSize = handful | small(Int) | large

// This adds at most 8,000 people for a group.
pub table group_size(supporters: Headcount) -> GroupSize {
  1..=4       => :handful
  5..=1000    => :small(usual_reruns)
  1001..=2000 => :small(4)
  2001..=4000 => :small(2)
  else        => :large
}

// A handful says little about its own luck, so it's rerun more often. All of a plan's share 8,000
// people for that, so that a plan of very many isn't slowed down.
fn handful_reruns(plan: Plan) -> Int {
  people = plan.groups.sum(group => {
    if group_size(group.supporters) is :handful { Int(group.supporters) } else { 0 }
  })

  (8000 / people).clamp(usual_reruns, 100)
}

// What every run of a group has in common.
data Runner { plan: read Plan, percent: Percent, lineup: Lineup, headcount: Int }

// A group's place in the plan, and the number of its first supporter.
data Place { group: Int, first_id: Int }

// The noise that the handfuls and the small groups make in their reruns.
pub fn rerun_noise(plan: Plan, percent: Percent, scope: Scope = whole_plan) -> Noise {
  runner = Runner {
    plan,
    percent,
    lineup: Lineup.new(plan, scope.mix),
    headcount: plan.supporters(),
  }

  var handfuls = List<Place>(), small = List<(Place, Int)>()
  var first_id = scope.first_supporter(plan)
  for at, group in scope.groups(plan) {
    place = Place { group: scope.first_group() + at, first_id }
    match group_size(group.supporters) {
      :handful => handfuls.push(place)
      :small(count) => small.push((place, count))
      :large => {}
    }

    first_id += group.supporters
  }

  var noise = Noise.new(runner.lineup.size())
  if not small.is_empty() { noise.add(runner.small_noise(small)) }
  if not handfuls.is_empty() { noise.add(runner.handful_noise(handfuls)) }
  noise
}

// Each group comes with how often it's rerun, and its estimate is the average of those reruns'.
fn Runner.small_noise(self, groups: [(Place, Int)]) -> Noise {
  parts = parallel.filled_by(usual_reruns, rerun => {
    var part = Noise.new(@lineup.size())
    for (place, count) in groups {
      if rerun >= count { continue }
      sample = @run(place, rerun + 1)
      part.record(:reruns, (a, b) => F64(sample.people) * sample.variance(a, b) / F64(count))
    }

    part
  })

  var whole = Noise.new(@lineup.size())
  for part in parts { whole.add(part) }
  whole
}

// What some handfuls show. `nets[run][calendar]` is their total in each run.
data Handfuls { noise: Noise, nets: List<List<Money>> }

fn Handfuls.new(calendar_count: Size, reruns: Int) -> Handfuls {
  nets = List.filled(1 + reruns, List.filled(calendar_count, Money(0)))
  Handfuls { noise: Noise.new(calendar_count), nets }
}

fn Handfuls.add_nets(edit self, run: Int, nets: [Money]) {
  for calendar, net in nets { @nets[run][calendar] += net }
}

// The largest lead that over a tenth of the reruns would undo, in place of the plan's own handfuls.
// One donor's luck is so lopsided that it can often undo a lead of over two standard deviations.
fn Handfuls.setback(self, leader: Int, rival: Int) -> Money {
  gaps = @nets.map(nets => nets[leader] - nets[rival])
  reruns = gaps[1..].sorted()
  gaps[0] - reruns[reruns.size.ceil_div(10)]
}

// A handful's own people and those of all its reruns make one sample.
fn Runner.handful_noise(self, groups: [Place]) -> Noise {
  count = handful_reruns(@plan)
  batches = groups.chunks(groups.size.ceil_div(usual_reruns)).list()
  parts = parallel.map(batches, batch => {
    var part = Handfuls.new(@lineup.size(), count)
    for place in batch {
      var pooled = Sample.new(@lineup.size())
      for run in 0..=count {
        sample = @run(place, run)
        part.add_nets(run, sample.nets)
        pooled.add(sample)
      }

      supporters = @plan.groups[place.group].supporters
      part.noise.record(:only, (a, b) => F64(supporters) * pooled.variance(a, b))
    }

    part
  })

  var whole = Handfuls.new(@lineup.size(), count), noise = Noise.new(@lineup.size())
  for part in parts {
    noise.add(part.noise)
    for run, nets in part.nets { whole.add_nets(run, nets) }
  }

  noise.raise_stakes((leader, rival) => whole.setback(leader, rival))
  noise
}

// Run 0 has the group's own people. Each later one's are numbered on from the last's, so that
// nobody's luck is used twice.
fn Runner.run(self, place: Place, run: Int) -> Sample {
  group = @plan.groups[place.group]
  first = place.first_id + run * @headcount
  var sample = Sample.new(@lineup.size())
  for id in first..first + group.supporters {
    sample.record(List.filled_by(@lineup.size(), calendar => {
      supporter = Supporter.new(@plan, group, id, @percent)
      net_from(supporter, @lineup.schedule(calendar, place.group))
    }))
  }

  sample
}

fn net_from(take supporter: Supporter, schedule: Schedule) -> Money {
  var net: Money = 0
  for month in 0..month_count { net += supporter.live(month, schedule).net() }
  net
}
