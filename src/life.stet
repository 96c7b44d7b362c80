// Defines one supporter's ten years, so that claims can say what the totals are totals of.
// The program runs none of this.
import ./books { Books }
import ./plan { GivingState }
import ./contact_log { Month, month_count }
import ./schedule { Schedule }
import ./supporter { Supporter }

// A number that's added up over supporters each month. Money is in cents.
pub type Figure =
  | raised
  | spent
  | contacts
  | held_back
  | in_state(GivingState)
  | opted_out
  | worn_out

// A supporter as a month has left them, and that month's books.
pub data MonthEnd { supporter: Supporter, books: Books }

// The result is optional because a proof takes it as none if the call panics.
pub fn lived(take supporter: Supporter, month: Month, schedule: Schedule) -> MonthEnd? {
  books = supporter.live(month, schedule)
  MonthEnd { supporter, books }
}

// Where someone stands who began as `start`, and has lived each month in order up to this one.
pub spec fn month_end(start: Supporter, schedule: Schedule, month: Int) -> MonthEnd? {
  decreases month

  if not 0 <= month < month_count { return none }
  if month == 0 { return lived(start, 0, schedule) }
  before = try month_end(start, schedule, month - 1)
  lived(before.supporter, month, schedule)
}

pub spec fn MonthEnd.figure(self, figure: Figure) -> Int {
  match figure {
    :raised => @books.raised.units
    :spent => @books.spent.units
    :contacts => @books.contacts
    :held_back => @books.held_back
    :in_state(state) => if @supporter.state == state { 1 } else { 0 }
    :opted_out => if @supporter.log.has_opted_out { 1 } else { 0 }
    :worn_out => if @supporter.is_worn_out() { 1 } else { 0 }
  }
}

// What one supporter adds to one month's figure.
pub spec fn share(start: Supporter, schedule: Schedule, month: Int, figure: Figure) -> Int {
  if month_end(start, schedule, month) is some(end) { end.figure(figure) } else { 0 }
}
