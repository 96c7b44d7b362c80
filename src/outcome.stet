// What ten years of one calendar come to, month by month.
import ./books { Books }
import ./census { Census }
import ./contact_log { month_count }
import ./life { Figure, MonthEnd, month_end, share }
import ./plan { Money }
import ./schedule { Schedule }
import ./supporter { Supporter }

pub const year_count = month_count / 12

// One month's books, and where the supporters stood at its end.
pub data MonthTotals {
  books: Books = Books {},
  census: Census = Census.new(),
  opted_out: Int = 0,
  worn_out: Int = 0,             // includes those who opted out
  worn_out_in_year_10: Int = 0,  // at the end of any of its months so far
}

pub spec fn MonthTotals.figure(self, figure: Figure) -> Int {
  match figure {
    :raised => @books.raised.units
    :spent => @books.spent.units
    :contacts => @books.contacts
    :held_back => @books.held_back
    :in_state(state) => @census.in_state(state)
    :opted_out => @opted_out
    :worn_out => @worn_out
    :worn_out_in_year_10 => @worn_out_in_year_10
  }
}

fn MonthTotals.count(edit self, supporter: Supporter, books: Books) {
  claim @census.supporters == old @census.supporters + 1
  claim every figure: Figure {
    @figure(figure) == (old self).figure(figure) + MonthEnd { supporter, books }.figure(figure)
  }

  @books.add(books)
  @census.count(supporter.state)
  if supporter.log.has_opted_out { @opted_out += 1 }
  if supporter.is_worn_out() { @worn_out += 1 }
  if supporter.was_worn_out_in_year_10 { @worn_out_in_year_10 += 1 }
}

fn MonthTotals.add(edit self, other: MonthTotals) {
  claim @census.supporters == old @census.supporters + other.census.supporters
  claim every figure: Figure {
    @figure(figure) == (old self).figure(figure) + other.figure(figure)
  }

  @books.add(other.books)
  @census.add(other.census)
  @opted_out += other.opted_out
  @worn_out += other.worn_out
  @worn_out_in_year_10 += other.worn_out_in_year_10
}

pub type Outcome { pub readonly supporters: Int, pub readonly months: List<MonthTotals> }
  // Every supporter is counted once in every month.
  claim @months.size == month_count
  claim every month in @months { month.census.supporters == @supporters }

pub fn Outcome.new() -> Outcome {
  claim result.supporters == 0
  claim every month in result.months {
    every figure: Figure { month.figure(figure) == 0 }
  }

  Outcome { supporters: 0, months: List.filled(month_count, MonthTotals {}) }
}

// Whether this is `before` with one more supporter, and each month has just what they did in it.
pub spec fn Outcome.has_gained(
  self,
  before: Outcome,
  start: Supporter,
  schedule: Schedule,
) -> Bool {
  @supporters == before.supporters + 1 and every month in 0..month_count {
    every figure: Figure {
      @months[month].figure(figure)
        == before.months[month].figure(figure) + share(start, schedule, month, figure)
    }
  }
}

// Steps one more supporter through all ten years, and returns the net income from them.
pub fn Outcome.follow(edit self, edit supporter: Supporter, schedule: Schedule) -> Money {
  claim @has_gained(old self, old supporter, schedule)
  claim result.units == net_cents(@months) - net_cents((old self).months)

  var net: Money = 0
  for month in 0..month_count {
    invariant net.units == net_cents(@months) - net_cents((old self).months)
    invariant @months.size == month_count and @supporters == old @supporters
    invariant every done in 0..month { @months[done].census.supporters == @supporters + 1 }
    invariant every later in month..month_count { @months[later] == (old self).months[later] }
    invariant if month == 0 {
      identical(supporter, old supporter)
    } else {
      month_end(old supporter, schedule, month - 1) is some(end)
        and identical(end.supporter, supporter)
    }

    invariant every done in 0..month {
      every figure: Figure {
        @months[done].figure(figure)
          == (old self).months[done].figure(figure) + share(old supporter, schedule, done, figure)
      }
    }

    books = supporter.live(month, schedule)
    net += books.net()
    prove month_end(old supporter, schedule, month) is some(end)
      and identical(end.supporter, supporter)
      and end.books == books
    @months[month].count(supporter, books)
  }

  @supporters += 1
  net
}

pub spec fn Outcome.is_sum_of(self, a: Outcome, b: Outcome) -> Bool {
  @supporters == a.supporters + b.supporters and every month in 0..month_count {
    every figure: Figure {
      @months[month].figure(figure)
        == a.months[month].figure(figure) + b.months[month].figure(figure)
    }
  }
}

pub fn Outcome.add(edit self, other: Outcome) {
  claim @is_sum_of(old self, other)

  for month in 0..month_count { @months[month].add(other.months[month]) }

  @supporters += other.supporters
}

pub fn Outcome.books(self) -> Books {
  claim result.raised.units == @months.sum(month => month.books.raised.units)
  claim result.spent.units == @months.sum(month => month.books.spent.units)
  claim result.contacts == @months.sum(month => month.books.contacts)
  claim result.held_back == @months.sum(month => month.books.held_back)

  var books = Books {}
  for month in @months { books.add(month.books) }
  books
}

// Net income is all that was raised, less all that was spent.
pub spec fn net_cents(months: [MonthTotals]) -> Int {
  months.sum(month => month.books.raised.units) - months.sum(month => month.books.spent.units)
}

pub fn Outcome.net(self) -> Money {
  claim result.units == net_cents(@months)

  @months.sum(month => month.books.net())
}

// The first year is 0.
pub fn Outcome.net_in_year(self, year: Int) -> Money {
  require 0 <= year < year_count
  claim result.units == net_cents(@months[12 * year..12 * (year + 1)])

  @months[year * 12..year * 12 + 12].sum(month => month.books.net())
}

pub fn Outcome.last_month(self) -> MonthTotals { @months[month_count - 1] }
