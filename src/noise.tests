import ./samples { quiet_group }

// Noise from nothing but `variance(a, b)`, for b below a.
pub fn noise_of(calendar_count: Size, variance: fn(Int, Int) -> F64) -> Noise {
  var noise = Noise.new(Survey.new(calendar_count), Reruns.new(calendar_count))
  noise.variances.record(:large_own, variance)
  noise
}

test "luck could explain up to twice the root of the variance" {
  noise = noise_of(3, (a, b) => if a == b + 1 { 500.0.powi(2) } else { 0.0 })
  expect noise.could_explain(0, 1, 10) and noise.could_explain(1, 2, -10)
  expect not noise.could_explain(1, 0, 10.01)
  expect not noise.could_explain(0, 2, 0.01)
}

test "a lead is close if over a tenth of the reruns, rounded up, would undo it" {
  (count, allowed) = each((100, 10), (95, 10), (8, 1))
  var noise = Noise { ..noise_of(2, (_, _) => 0.0), handfuls: HandfulRuns.new(2, count) }
  noise.handfuls.record(0, [50, 0])
  for run in 1..=count {
    noise.handfuls.record(run, [if run <= allowed { 20 } else { 50 }, 0])
  }

  expect not noise.could_explain(0, 1, 0.01)
  noise.handfuls.record(count, [0, 10])
  expect noise.could_explain(0, 1, 10) and not noise.could_explain(0, 1, 10.01)
  expect not noise.could_explain(1, 0, 0.01)
}

test "the largest missed gift counts, and only against the rival that missed it" {
  prospects = Group { ..quiet_group(), response: 0.001 }
  appeals = [Appeals {}, Appeals { sent: 10 }]
  (first, second) = each((Money(30), Money(20)), (Money(20), Money(30)))
  var noise = noise_of(2, (_, _) => 0.0), more = MissedGifts.new(2)
  noise.missed_gifts.record(Group { ..prospects, gift: first }, appeals)
  more.record(Group { ..prospects, gift: second }, appeals)
  noise.missed_gifts.add(more)
  expect noise.could_explain(0, 1, 30) and not noise.could_explain(0, 1, 30.01)
  expect not noise.could_explain(1, 0, 0.01)
}
