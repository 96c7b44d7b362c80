// What the plan's own supporters show about luck. People are compared only with their own group.
import ./noise { Noise }
import ./plan { Group, Money }
import ./reruns { GroupSize, group_size }
import ./sample { Sample }

// Those of one group who have been seen so far. `at` is the group's place in the plan.
data Seen { at: Int, group: Group, sample: Sample }

// Supporters come in order, and a group counts toward `noise` once all of them have.
pub type Survey { pub readonly noise: Noise, unfinished: List<Seen> = [] }

pub fn Survey.new(calendar_count: Size) -> Survey { Survey { noise: Noise.new(calendar_count) } }

// `nets` is what the next supporter brought in under each calendar.
pub fn Survey.record(edit self, at: Int, group: Group, nets: [Money]) {
  @open(at, group, nets.size)
  @unfinished[@unfinished.size - 1].sample.record(nets)
  @close_if_whole()
}

// `later` covers the supporters who come next.
pub fn Survey.add(edit self, later: Survey) {
  @noise.add(later.noise)
  for seen in later.unfinished {
    @open(seen.at, seen.group, seen.sample.nets.size)
    @unfinished[@unfinished.size - 1].sample.add(seen.sample)
    @close_if_whole()
  }
}

// Makes sure that this group is the last of the unfinished.
fn Survey.open(edit self, at: Int, group: Group, calendar_count: Size) {
  if @unfinished.last()?.at != at {
    @unfinished.push(Seen { at, group, sample: Sample.new(calendar_count) })
  }
}

fn Survey.close_if_whole(edit self) {
  Seen { group, sample, .. } = @unfinished[@unfinished.size - 1]
  if sample.people < group.supporters { return }

  match group_size(group.supporters) {
    :handful => {}  // So few are left to their reruns.
    :small(_) => @noise.record(:own, (a, b) => F64(group.supporters) * sample.variance(a, b))
    :large => @noise.record(:only, (a, b) => F64(group.supporters) * sample.variance(a, b))
  }

  _ = @unfinished.pop()
}
