// How much of the gap between two calendars could be luck.
//
// Each supporter is drawn on their own, so a gap's variance from seed to seed is the sum of theirs.
import ./plan { Money }

// A small group's variance is estimated twice, from its own people and from its reruns. Any other
// group has only one estimate.
pub type Estimate = own | reruns | only

// In square cents. `only` estimates always count, and of the other two totals, the larger does.
data Variance { own: F64 = 0.0, reruns: F64 = 0.0, only: F64 = 0.0 }

pub type Noise {
  variances: List<List<Variance>>,  // `[a][b]`, for b below a, is for the gap between those two
  stakes: List<List<Money>>,  // `[leader][rival]` is the most that one turn of luck could undo
}

pub fn Noise.new(calendar_count: Size) -> Noise {
  Noise {
    variances: List.filled_by(calendar_count, at => List.filled(at, Variance {})),
    stakes: List.filled(calendar_count, List.filled(calendar_count, Money(0))),
  }
}

// `variance(a, b)`, for b below a, is what some supporters add to that gap's.
pub fn Noise.record(edit self, estimate: Estimate, variance: fn(Int, Int) -> F64) {
  for a, edit row in @variances {
    for b, edit total in row {
      match estimate {
        :own => total.own += variance(a, b)
        :reruns => total.reruns += variance(a, b)
        :only => total.only += variance(a, b)
      }
    }
  }
}

// A lead of up to `stake(leader, rival)` is close, whatever its variance. Stakes don't add up.
pub fn Noise.raise_stakes(edit self, stake: fn(Int, Int) -> Money) {
  for leader, edit row in @stakes {
    for rival, edit highest in row { highest = max(highest, stake(leader, rival)) }
  }
}

pub fn Noise.add(edit self, other: Noise) {
  @record(:own, (a, b) => other.variances[a][b].own)
  @record(:reruns, (a, b) => other.variances[a][b].reruns)
  @record(:only, (a, b) => other.variances[a][b].only)
  @raise_stakes((leader, rival) => other.stakes[leader][rival])
}

pub fn Noise.plus(take self, other: Noise) -> Noise {
  @add(other)
  self
}

// Whether a lead is within its stake, or within two standard deviations, which luck exceeds about
// one time in twenty.
pub fn Noise.could_explain(self, leader: Int, rival: Int, lead: Money) -> Bool {
  require leader != rival

  variance = @variances[max(leader, rival)][min(leader, rival)]
  deviation = (variance.only + max(variance.own, variance.reruns)).sqrt()
  lead <= @stakes[leader][rival] or F64(lead.abs().units) <= 2.0 * deviation
}

test "luck could explain up to twice the root of the summed variances" {
  var noise = Noise.new(3), more = Noise.new(3)
  noise.record(:own, (a, b) => if a == b + 1 { 300.0.powi(2) } else { 0.0 })
  more.record(:own, (a, b) => if a == b + 1 { 400.0.powi(2) } else { 0.0 })
  noise.add(more)
  expect noise.could_explain(0, 1, 10) and noise.could_explain(1, 2, -10)
  expect not noise.could_explain(1, 0, 10.01)
  expect not noise.could_explain(0, 2, 0.01)
}

test "of two estimates, the larger counts for each pair, along with the rest" {
  var own = Noise.new(3), reruns = Noise.new(3)
  own.record(:own, (a, _) => if a == 1 { 400.0.powi(2) } else { 1.0 })
  reruns.record(:reruns, (a, _) => if a == 2 { 400.0.powi(2) } else { 1.0 })
  reruns.record(:only, (_, _) => 300.0.powi(2))
  both = own.plus(reruns)
  rival = each(1, 2)
  expect both.could_explain(0, rival, 10) and not both.could_explain(0, rival, 10.01)
}

test "the highest stake counts, and only for its own leader" {
  var noise = Noise.new(2), more = Noise.new(2)
  noise.raise_stakes((leader, _) => if leader == 0 { 30 } else { -5 })
  more.raise_stakes((leader, _) => if leader == 0 { 20 } else { 0 })
  noise.add(more)
  expect noise.could_explain(0, 1, 30) and not noise.could_explain(0, 1, 30.01)
  expect not noise.could_explain(1, 0, 0.01)
}
