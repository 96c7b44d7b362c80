// How much the gap between two calendars varies from seed to seed, and what each size of group
// contributes to that. Each supporter is drawn on their own, so a gap's variance is the sum of
// theirs.
import ./plan { Headcount }

// Where a share of the variance was measured. A handful has up to 4 people, a small group up to
// 4,000, and a large one more. The small groups' share is measured twice.
pub type Estimate = handful_pooled | small_own | small_averaged | large_own

pub type Rerunning =
  | pooled         // Its own people and all its reruns' make one sample, for `:handful_pooled`.
  | averaged(Int)  // Each of this many reruns is a sample, and their average is `:small_averaged`.
  | not_rerun

// `own` is the estimate that a group's own people make by themselves, if there are enough of them.
pub data Sampling { own: Estimate?, reruns: Rerunning }

// survey.stet and reruns.stet both follow this. Reruns add at most 8,000 people for a group.
pub table sampling_for(supporters: Headcount) -> Sampling {
  1..=4       => Sampling { own: none, reruns: :pooled }
  5..=1000    => Sampling { own: :small_own, reruns: :averaged(8) }
  1001..=2000 => Sampling { own: :small_own, reruns: :averaged(4) }
  2001..=4000 => Sampling { own: :small_own, reruns: :averaged(2) }
  else        => Sampling { own: :large_own, reruns: :not_rerun }
}

// Each estimate's total for one gap, in square cents.
data Totals {
  handful_pooled: F64 = 0.0,
  small_own: F64 = 0.0,
  small_averaged: F64 = 0.0,
  large_own: F64 = 0.0,
}

// `gaps[a][b]`, for b below a, is for the gap between those two calendars.
pub type Variances { gaps: List<List<Totals>> }

pub fn Variances.new(calendar_count: Size) -> Variances {
  Variances { gaps: List.filled_by(calendar_count, at => List.filled(at, Totals {})) }
}

// `variance(a, b)`, for b below a, is what some supporters add to that gap's.
pub fn Variances.record(edit self, estimate: Estimate, variance: fn(Int, Int) -> F64) {
  for a, edit row in @gaps {
    for b, edit totals in row {
      match estimate {
        :handful_pooled => totals.handful_pooled += variance(a, b)
        :small_own => totals.small_own += variance(a, b)
        :small_averaged => totals.small_averaged += variance(a, b)
        :large_own => totals.large_own += variance(a, b)
      }
    }
  }
}

pub fn Variances.add(edit self, other: Variances) {
  for a, edit row in @gaps {
    for b, edit totals in row {
      more = other.gaps[a][b]
      totals.handful_pooled += more.handful_pooled
      totals.small_own += more.small_own
      totals.small_averaged += more.small_averaged
      totals.large_own += more.large_own
    }
  }
}

// The standard deviation of a gap, in cents. Of the small groups' two estimates, the larger counts.
pub fn Variances.deviation(self, a: Int, b: Int) -> F64 {
  require a != b

  totals = @gaps[max(a, b)][min(a, b)]
  small = max(totals.small_own, totals.small_averaged)
  (totals.large_own + totals.handful_pooled + small).sqrt()
}

test "a gap's deviation is the root of its summed variances" {
  var variances = Variances.new(3), more = Variances.new(3)
  estimate = each(Estimate.all)
  variances.record(estimate, (a, b) => if a == b + 1 { 300.0.powi(2) } else { 0.0 })
  more.record(estimate, (a, b) => if a == b + 1 { 400.0.powi(2) } else { 0.0 })
  variances.add(more)
  expect variances.deviation(0, 1) == 500.0 and variances.deviation(2, 1) == 500.0
  expect variances.deviation(0, 2) == 0.0
}

test "of two estimates, the larger counts for each pair, along with the rest" {
  var variances = Variances.new(3)
  variances.record(:small_own, (a, _) => if a == 1 { 400.0.powi(2) } else { 1.0 })
  variances.record(:small_averaged, (a, _) => if a == 2 { 400.0.powi(2) } else { 1.0 })
  variances.record(:handful_pooled, (_, _) => 180.0.powi(2))
  variances.record(:large_own, (_, _) => 240.0.powi(2))
  expect variances.deviation(0, each(1, 2)) == 500.0
}
