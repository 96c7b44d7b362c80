// Measures how much of the gap between two calendars could be luck.
//
// If two calendars were equally good, each supporter's difference between them would be as likely
// to fall one way as the other. The total gap's variance would then be the sum of their squares.
import ./plan { Money }

// `squares[a][b]`, for b below a, is that sum for calendars a and b, in cents.
pub type Noise { squares: List<List<F64>> }

pub fn Noise.new(calendar_count: Size) -> Noise {
  Noise { squares: List.filled_by(calendar_count, at => List.filled(at, 0.0)) }
}

// `nets` is what one supporter brought in under each calendar.
pub fn Noise.record(edit self, nets: [Money], weight: F64 = 1.0) {
  for a in 0..@squares.size {
    for b in 0..a {
      @squares[a][b] += weight * F64((nets[a] - nets[b]).units).powi(2)
    }
  }
}

pub fn Noise.add(edit self, other: Noise) {
  for a in 0..@squares.size {
    for b in 0..a { @squares[a][b] += other.squares[a][b] }
  }
}

// Takes the larger of two estimates, for each pair of calendars.
pub fn Noise.widened_to(take self, other: Noise) -> Noise {
  for a in 0..@squares.size {
    for b in 0..a { @squares[a][b] = max(@squares[a][b], other.squares[a][b]) }
  }

  self
}

// Whether a gap is within two standard deviations, which luck exceeds about one time in twenty.
pub fn Noise.could_explain(self, a: Int, b: Int, gap: Money) -> Bool {
  require a != b

  F64(gap.abs().units) <= 2.0 * @squares[max(a, b)][min(a, b)].sqrt()
}

test "luck could explain up to twice the root of the summed squares" {
  var noise = Noise.new(3), more = Noise.new(3)
  noise.record([3, 0, 3])
  more.record([1, 5, 1])
  noise.add(more)
  expect noise.could_explain(0, 1, 10) and noise.could_explain(1, 2, -10)
  expect not noise.could_explain(1, 0, 10.01)
  expect not noise.could_explain(0, 2, 0.01)
}

test "widening keeps the larger estimate for each pair" {
  var own = Noise.new(3), reruns = Noise.new(3)
  own.record([0, 5, 0])
  reruns.record([0, 0, 8], 0.25)
  wider = own.widened_to(reruns)
  expect wider.could_explain(0, 1, 10) and wider.could_explain(0, 2, 8)
  expect not wider.could_explain(0, 2, 8.01) and not wider.could_explain(1, 2, 10.01)
}
