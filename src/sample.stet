// What some people from one group net, kept so as to say how much they differ from one another.
import ./plan { Money }

// `squares[a][b]`, for b below a, is the sum of the squares of each person's gap between calendars
// a and b, in cents. The sums are exact, so people who are all alike have a variance of just 0.
pub type Sample {
  pub readonly people: Int = 0,
  pub readonly nets: List<Money>,  // each calendar's total
  squares: List<List<i128>>,
}

pub fn Sample.new(calendar_count: Size) -> Sample {
  Sample {
    nets: List.filled(calendar_count, 0),
    squares: List.filled_by(calendar_count, at => List.filled(at, i128(0))),
  }
}

// `nets` is what one person brought in under each calendar.
pub fn Sample.record(edit self, nets: [Money]) {
  @people += 1
  for a, net in nets {
    @nets[a] += net
    for b in 0..a {
      gap = i128((net - nets[b]).units)
      @squares[a][b] += gap * gap
    }
  }
}

pub fn Sample.add(edit self, other: Sample) {
  @people += other.people
  for a, net in other.nets {
    @nets[a] += net
    for b in 0..a { @squares[a][b] += other.squares[a][b] }
  }
}

// The variance of one person's gap between two calendars. The plan's limits keep this in 128 bits.
pub fn Sample.variance(self, a: Int, b: Int) -> F64 {
  require b < a, @people >= 2

  total = i128(@nets[a].units) - @nets[b].units
  F64(@people * @squares[a][b] - total * total) / F64(@people * (@people - 1))
}

test "the variance is measured from the average gap, and not from 0" {
  var sample = Sample.new(3), more = Sample.new(3)
  sample.record([0, 500.01, 7])
  more.record([1, 501.03, 8])
  more.record([2, 502.05, 9])
  sample.add(more)
  expect sample.people == 3 and sample.nets == [3, 1503.09, 24]
  expect sample.variance(1, 0) == 4.0 and sample.variance(2, 0) == 0.0
}

// Someone can give 2,000,000 with each of 366 appeals a year and each month, or cost 1,000,000 with
// each appeal and give nothing.
test "the widest gaps that a plan allows don't overflow" {
  var one = Sample.new(2), all = Sample.new(2)
  one.record([7_560_000_000, -3_660_000_000])
  for _ in 0..10_000_000 { all.add(one) }
  expect all.variance(1, 0) == 0.0
}
