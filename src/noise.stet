// Whether a lead could be luck. README.md gives three rules for that, under "Close leads", and they
// are all here, in its order. survey.stet and reruns.stet gather what they need.
import ./plan { Group, Money }
import ./reruns { Reruns }
import ./supporter { Appeals }
import ./survey { Survey }
import ./variance { Variances }

pub type Noise { variances: Variances, handfuls: HandfulRuns, missed_gifts: MissedGifts }

// It takes both the plan's own people and the reruns to judge a lead.
pub fn Noise.new(survey: Survey, reruns: Reruns) -> Noise {
  var variances = copy survey.variances
  variances.add(reruns.variances)
  Noise { variances, handfuls: reruns.handfuls, missed_gifts: survey.missed_gifts }
}

pub fn Noise.could_explain(self, leader: Int, rival: Int, lead: Money) -> Bool {
  require leader != rival

  is_within_two_deviations(lead, @variances.deviation(leader, rival))
    or @handfuls.often_undo(leader, rival, lead)
    or @missed_gifts.could_undo(leader, rival, lead)
}

// Rule 1: it's within two standard deviations, which luck exceeds about one time in twenty.
fn is_within_two_deviations(lead: Money, deviation: F64) -> Bool {
  F64(lead.abs().units) <= 2.0 * deviation
}

// `nets[run][calendar]` is the total from all the handfuls, which are the groups of four or fewer.
// Run 0 has their own people. If there are no handfuls, it has no reruns.
pub type HandfulRuns { nets: List<List<Money>> }

pub fn HandfulRuns.new(calendar_count: Size, reruns: Int) -> HandfulRuns {
  HandfulRuns { nets: List.filled(1 + reruns, List.filled(calendar_count, Money(0))) }
}

pub fn HandfulRuns.record(edit self, run: Int, nets: [Money]) {
  for calendar, net in nets { @nets[run][calendar] += net }
}

pub fn HandfulRuns.add(edit self, other: HandfulRuns) {
  for run, nets in other.nets { @record(run, nets) }
}

// Rule 2: one major donor's luck often undoes it. That is, over a tenth of the reruns would tie or
// overturn it, in place of the plan's own handfuls. One donor's luck is so lopsided that it can
// often undo a lead of over two standard deviations.
fn HandfulRuns.often_undo(self, leader: Int, rival: Int, lead: Money) -> Bool {
  own_gap = @nets[0][leader] - @nets[0][rival]
  reruns = @nets[1..]
  undoing = reruns.count(nets => own_gap - (nets[leader] - nets[rival]) >= lead)
  undoing > reruns.size.ceil_div(10)
}

// `largest[leader][rival]` is the largest gift that the rival may have missed in any one group.
// Different groups' gifts don't add up.
pub type MissedGifts { largest: List<List<Money>> }

pub fn MissedGifts.new(calendar_count: Size) -> MissedGifts {
  MissedGifts { largest: List.filled(calendar_count, List.filled(calendar_count, Money(0))) }
}

// If a rival asks a group more often and nobody gives, though they could have, it may only have
// missed a gift that's too rare to turn up even in the reruns. `appeals` has each calendar's to the
// whole group.
pub fn MissedGifts.record(edit self, group: Group, appeals: [Appeals]) {
  could_give = group.response > 0.0 or group.lapsed_response > 0.0
  for leader, edit row in @largest {
    for rival, edit gift in row {
      asked_in_vain = appeals[rival].sent > appeals[leader].sent and appeals[rival].answered == 0
      if could_give and asked_in_vain { gift = max(gift, group.gift) }
    }
  }
}

pub fn MissedGifts.add(edit self, other: MissedGifts) {
  for leader, edit row in @largest {
    for rival, edit gift in row { gift = max(gift, other.largest[leader][rival]) }
  }
}

// Rule 3: it could be one gift that never came.
fn MissedGifts.could_undo(self, leader: Int, rival: Int, lead: Money) -> Bool {
  lead <= @largest[leader][rival]
}
