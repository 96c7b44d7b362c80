// Defines one supporter's ten years, so that claims can say what the totals are totals of.
// The program runs none of this.
import ./books { Books }
import ./plan { GivingState }
import ./contact_log { Month, month_count }
import ./schedule { Schedule }
import ./supporter { Supporter, is_extended }

// A number that's added up over supporters each month. Money is in cents.
pub type Figure =
  | raised
  | spent
  | contacts
  | held_back
  | in_state(GivingState)
  | opted_out
  | worn_out
  | worn_out_in_year_10

// A supporter as a month has left them, and that month's books.
pub data MonthEnd { supporter: Supporter, books: Books }

// The result is optional because a proof takes it as none if the call panics.
pub fn lived(take supporter: Supporter, month: Month, schedule: Schedule) -> MonthEnd? {
  books = supporter.live(month, schedule)
  MonthEnd { supporter, books }
}

// Where someone stands who began as `start`, and has lived each month in order up to this one.
pub spec fn month_end(start: Supporter, schedule: Schedule, month: Int) -> MonthEnd? {
  decreases month

  if not 0 <= month < month_count { return none }
  if month == 0 { return lived(start, 0, schedule) }
  before = try month_end(start, schedule, month - 1)
  lived(before.supporter, month, schedule)
}

pub spec fn MonthEnd.figure(self, figure: Figure) -> Int {
  match figure {
    :raised => @books.raised.units
    :spent => @books.spent.units
    :contacts => @books.contacts
    :held_back => @books.held_back
    :in_state(state) => if @supporter.state == state { 1 } else { 0 }
    :opted_out => if @supporter.log.has_opted_out { 1 } else { 0 }
    :worn_out => if @supporter.is_worn_out() { 1 } else { 0 }
    :worn_out_in_year_10 => if @supporter.was_worn_out_in_year_10 { 1 } else { 0 }
  }
}

// What one supporter adds to one month's figure.
pub spec fn share(start: Supporter, schedule: Schedule, month: Int, figure: Figure) -> Int {
  if month_end(start, schedule, month) is some(end) { end.figure(figure) } else { 0 }
}

// Once someone is counted as opted out, no later month counts a contact to them or a cost.
pub proof fn opt_out_is_final(start: Supporter, schedule: Schedule, month: Int, later: Int) {
  require month < later, share(start, schedule, month, :opted_out) == 1
  claim if month_end(start, schedule, later) is some(end) {
    end.supporter.log.has_opted_out and end.books.contacts == 0 and end.books.spent == 0
  }

  decreases later - month

  if later > month + 1 { opt_out_is_final(start, schedule, month, later - 1) }
}

// Someone counts once toward year 10's worn out if any of its months so far counted them, and
// otherwise not at all.
pub proof fn worn_out_counts_once(start: Supporter, schedule: Schedule, month: Int) {
  require not start.was_worn_out_in_year_10, month_end(start, schedule, month) is not none

  spec was_counted = any earlier in 108..=month { share(start, schedule, earlier, :worn_out) == 1 }
  claim share(start, schedule, month, :worn_out_in_year_10) == if was_counted { 1 } else { 0 }

  decreases month

  if month > 0 { worn_out_counts_once(start, schedule, month - 1) }
}

// No twelve months in a row count more contacts to someone than the cap that they began with.
pub proof fn cap_holds(start: Supporter, schedule: Schedule, first: Int) {
  claim range_list(first, first + 12).sum(month => share(start, schedule, month, :contacts))
    <= start.log.cap

  counted_is_logged(start, schedule, first, first + 11)
}

// The contacts that are counted from month `first` to `last` are within the cap, since the log
// holds them all.
proof fn counted_is_logged(start: Supporter, schedule: Schedule, first: Int, last: Int) {
  require last < first + 12

  spec counted = range_list(first, last + 1).sum(month => share(start, schedule, month, :contacts))
  claim counted <= start.log.cap
  claim if last < 0 { counted == 0 }
  claim if month_end(start, schedule, last) is some(end) {
    end.supporter.log.cap == start.log.cap
      and counted <= end.supporter.log.months.count(month => first <= month < first + 12)
  }

  decreases last - min(first, 0) + 1

  if last < min(first, 0) { return }
  counted_is_logged(start, schedule, first, last - 1)
  prove counted
    == range_list(first, last).sum(month => share(start, schedule, month, :contacts))
      + if last >= first { share(start, schedule, last, :contacts) } else { 0 }
  end = month_end(start, schedule, last) else return
  before = if month_end(start, schedule, last - 1) is some(earlier) {
    earlier.supporter
  } else {
    start
  }

  extension_counts(before.log.months, end.supporter.log.months, last, end.books.contacts, first)
}

proof fn extension_counts(before: [Month], after: [Month], month: Month, added: Int, first: Int) {
  require is_extended(before, after, month, added)
  claim after.count(at => first <= at < first + 12)
    == before.count(at => first <= at < first + 12)
      + if first <= month < first + 12 { added } else { 0 }
}
