// One supporter's luck. A roll depends only on who it's for and what it decides, and not on the
// rolls before it. So a supporter who would answer one calendar's March appeal gets the same roll
// for another's, and the gap between two calendars owes little to chance.
import random
import ./contact_log { Month, month_count }

pub type Question =
  | generosity
  | patience
  | last_gift
  | gives
  | starts_monthly
  | opts_out
  | cancels
  | payment_fails
  | payment_is_fixed

pub type Luck { key: u64 }

pub fn Luck.new(seed: Int, supporter_id: Int) -> Luck {
  var stream = random.stream(seed, supporter_id)
  Luck { key: stream.next() }
}

// Returns a number from 0 up to 1. `turn` tells apart a question that's asked again in one month.
pub fn Luck.roll(self, question: Question, month: Month = 0, turn: Int = 0) -> F64 {
  index = (turn * month_count + month) * Question.all.size + Int(question)
  var stream = random.stream(@key, index)
  stream.float()
}

test "a roll repeats, and differs by seed, supporter, question, month and turn" {
  expect Luck.new(1, 2).roll(:gives, 3) == Luck.new(1, 2).roll(:gives, 3)
  var rolls = Set<u64>()
  for luck in [Luck.new(1, 1), Luck.new(1, 2), Luck.new(2, 1)] {
    for question in Question.all {
      for month in 0..month_count {
        for turn in -2..2 { rolls.add(luck.roll(question, month, turn).bits()) }
      }
    }
  }

  expect rolls.size == 3 * 9 * 120 * 4
}

// The plain model in the tests rolls these same dice, so it wouldn't notice if they were loaded.
test "two rolls are even, and independent of each other" {
  (question, month, turn, id_offset) = each(
    (Question.opts_out, 0, 0, 0),
    (Question.gives, 1, 0, 0),
    (Question.gives, 0, 1, 0),
    (Question.gives, 0, -1, 0),
    (Question.gives, 0, 0, 1),
  )
  var cells = [0; 16]
  for id in 0..16_000 {
    first = Luck.new(1, id).roll(:gives)
    second = Luck.new(1, id + id_offset).roll(question, month, turn)
    cells[4 * (first * 4.0).to_int_clamped(0, 3) + (second * 4.0).to_int_clamped(0, 3)] += 1
  }

  // Each cell should get 1,000, with a standard deviation of 31.
  expect cells.all(count => 870 < count < 1130)
}
