// What the plan's own supporters show about luck. People are compared only with their own group.
import ./noise { Noise }
import ./plan { Group, Money }
import ./reruns { group_size }
import ./sample { Sample }
import ./supporter { Appeals }

// Those of one group who have been seen so far. `at` is the group's place in the plan.
data Seen { at: Int, group: Group, sample: Sample, appeals: List<Appeals> }

fn Seen.add_appeals(edit self, appeals: [Appeals]) {
  for calendar, more in appeals {
    @appeals[calendar].sent += more.sent
    @appeals[calendar].answered += more.answered
  }
}

// If a rival asks the group more often and nobody gives, though they could have, it may only have
// missed a gift that's too rare to turn up even in the reruns.
fn Seen.missed_gift(self, leader: Int, rival: Int) -> Money {
  could_give = @group.response > 0.0 or @group.lapsed_response > 0.0
  asked_in_vain = @appeals[rival].sent > @appeals[leader].sent and @appeals[rival].answered == 0
  if could_give and asked_in_vain { @group.gift } else { 0 }
}

// Supporters come in order, and a group counts toward `noise` once all of them have.
pub type Survey { pub readonly noise: Noise, unfinished: List<Seen> = [] }

pub fn Survey.new(calendar_count: Size) -> Survey { Survey { noise: Noise.new(calendar_count) } }

// `nets` and `appeals` are the next supporter's, under each calendar.
pub fn Survey.record(edit self, at: Int, group: Group, nets: [Money], appeals: [Appeals]) {
  edit seen = @open(at, group, nets.size)
  seen.sample.record(nets)
  seen.add_appeals(appeals)
  @close_if_whole()
}

// `later` covers the supporters who come next.
pub fn Survey.add(edit self, later: Survey) {
  @noise.add(later.noise)
  for more in later.unfinished {
    edit seen = @open(more.at, more.group, more.appeals.size)
    seen.sample.add(more.sample)
    seen.add_appeals(more.appeals)
    @close_if_whole()
  }
}

// Returns this group's place, as the last of the unfinished.
fn Survey.open(edit self, at: Int, group: Group, calendar_count: Size) -> edit Seen {
  if @unfinished.last()?.at != at {
    appeals = List.filled(calendar_count, Appeals {})
    @unfinished.push(Seen { at, group, sample: Sample.new(calendar_count), appeals })
  }

  @unfinished[@unfinished.size - 1]
}

fn Survey.close_if_whole(edit self) {
  seen = @unfinished[@unfinished.size - 1]
  Seen { group, sample, .. } = seen
  if sample.people < group.supporters { return }

  match group_size(group.supporters) {
    :handful => {}  // So few are left to their reruns.
    :small(_) => @noise.record(:own, (a, b) => F64(group.supporters) * sample.variance(a, b))
    :large => @noise.record(:only, (a, b) => F64(group.supporters) * sample.variance(a, b))
  }

  @noise.raise_stakes((leader, rival) => seen.missed_gift(leader, rival))
  _ = @unfinished.pop()
}
