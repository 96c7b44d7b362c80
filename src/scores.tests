import ./noise { noise_of }

test "a lead is close if luck could explain it against any rival, and not just the second" {
  noise = noise_of(3, (a, _) => if a == 2 { 5000.0.powi(2) } else { 0.0 })
  expect Scores.new([200, 199, 100], noise).is_close
  expect not Scores.new([200, 199, 99], noise).is_close
}
