// How much a supporter cares. Everyone starts at 1, where the plan's rates apply as they're
// written. At 0.5, they're half as likely to give and twice as likely to leave.
import ./plan { Rate }

const peak = 2.0

pub type Interest { pub readonly level: F64 = 1.0 }

pub fn Interest.new() -> Interest { Interest {} }

// A high fatigue assumption can ask for more than all of it, which leaves none.
pub fn Interest.fade(edit self, share: F64) { @level *= max(1.0 - share, 0.0) }

pub fn Interest.grow(edit self, warmth: Rate) { @level += warmth * (peak - @level) }

pub fn Interest.settle(edit self, recovery: Rate) { @level += recovery * (1.0 - @level) }

pub fn Interest.responds(self, rate: Rate, roll: F64) -> Bool { roll < rate * @level }

pub fn Interest.leaves(self, rate: Rate, roll: F64) -> Bool { roll * @level < rate }

pub fn Interest.is_worn_out(self) -> Bool { @level < 0.5 }

test "interest fades, grows and settles" {
  var interest = Interest.new()
  interest.fade(0.5)
  expect interest.level == 0.5 and not interest.is_worn_out()
  interest.grow(0.5)
  expect interest.level == 1.25
  interest.settle(0.5)
  expect interest.level == 1.125
  interest.fade(3.0)
  expect interest.level == 0.0 and interest.is_worn_out()
}

test "half the interest halves responses and doubles leaving" {
  half = Interest { level: 0.5 }
  expect half.responds(0.2, 0.09) and not half.responds(0.2, 0.11)
  expect half.leaves(0.2, 0.39) and not half.leaves(0.2, 0.41)
}

test "a rate of 0 means never, at any level" {
  interest = Interest { level: each(0.0, 1.0, peak) }
  expect not interest.responds(0.0, 0.0) and not interest.leaves(0.0, 0.0)
}
