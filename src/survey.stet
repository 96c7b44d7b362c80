// What the plan's own supporters show about luck. People are compared only with their own group.
import ./noise { MissedGifts }
import ./plan { Group, Money }
import ./sample { Sample }
import ./supporter { Appeals }
import ./variance { Variances, sampling_for }

// Those of one group who have been seen so far. `at` is the group's place in the plan.
data Seen { at: Int, group: Group, sample: Sample, appeals: List<Appeals> }

fn Seen.add_appeals(edit self, appeals: [Appeals]) {
  for calendar, more in appeals {
    @appeals[calendar].sent += more.sent
    @appeals[calendar].answered += more.answered
  }
}

// Supporters come in order, and a group is counted once all of its own have come.
pub type Survey {
  pub readonly variances: Variances,
  pub readonly missed_gifts: MissedGifts,

  // The supporters are surveyed in parts, and a part can begin in the middle of one group and end
  // in the middle of another. So it can leave two unfinished, until `add` joins it to its
  // neighbors.
  unfinished: List<Seen> = [],
}

pub fn Survey.new(calendar_count: Size) -> Survey {
  Survey { variances: Variances.new(calendar_count), missed_gifts: MissedGifts.new(calendar_count) }
}

// `nets` and `appeals` are the next supporter's, under each calendar.
pub fn Survey.record(edit self, at: Int, group: Group, nets: [Money], appeals: [Appeals]) {
  edit seen = @open(at, group, nets.size)
  seen.sample.record(nets)
  seen.add_appeals(appeals)
  @close_if_whole()
}

// `later` covers the supporters who come next.
pub fn Survey.add(edit self, later: Survey) {
  @variances.add(later.variances)
  @missed_gifts.add(later.missed_gifts)
  for more in later.unfinished {
    edit seen = @open(more.at, more.group, more.appeals.size)
    seen.sample.add(more.sample)
    seen.add_appeals(more.appeals)
    @close_if_whole()
  }
}

// Returns this group's place, as the last of the unfinished.
fn Survey.open(edit self, at: Int, group: Group, calendar_count: Size) -> edit Seen {
  if @unfinished.last()?.at != at {
    appeals = List.filled(calendar_count, Appeals {})
    @unfinished.push(Seen { at, group, sample: Sample.new(calendar_count), appeals })
  }

  @unfinished[@unfinished.size - 1]
}

fn Survey.close_if_whole(edit self) {
  Seen { group, sample, appeals, .. } = @unfinished[@unfinished.size - 1]
  if sample.people < group.supporters { return }

  if sampling_for(group.supporters).own is some(estimate) {
    @variances.record(estimate, (a, b) => F64(group.supporters) * sample.variance(a, b))
  }

  @missed_gifts.record(group, appeals)
  _ = @unfinished.pop()
}
