// What ten years of one calendar come to, month by month.
import ./books { Books }
import ./census { Census }
import ./contact_log { month_count }
import ./plan { Money }
import ./schedule { Schedule }
import ./supporter { Supporter }

pub const year_count = month_count / 12

// One month's books, and where the supporters stood at its end.
pub data MonthTotals {
  books: Books = Books {},
  census: Census = Census.new(),
  opted_out: Int = 0,
  worn_out: Int = 0,  // includes those who opted out
}

pub type Outcome { pub readonly supporters: Int, pub readonly months: List<MonthTotals> }
  // Every supporter is counted once in every month.
  claim @months.size == month_count
  claim every month in @months { month.census.supporters == @supporters }

pub fn Outcome.new() -> Outcome {
  Outcome { supporters: 0, months: List.filled(month_count, MonthTotals {}) }
}

// Steps one more supporter through all ten years, and returns the net income from them.
pub fn Outcome.follow(edit self, take supporter: Supporter, schedule: Schedule) -> Money {
  claim @supporters == old @supporters + 1

  var net: Money = 0
  for month in 0..month_count {
    books = supporter.live(month, schedule)
    net += books.net()
    edit totals = @months[month]
    totals.books.add(books)
    totals.census.count(supporter.state)
    if supporter.log.has_opted_out { totals.opted_out += 1 }
    if supporter.is_worn_out() { totals.worn_out += 1 }
  }

  @supporters += 1
  net
}

pub fn Outcome.add(edit self, other: Outcome) {
  claim @supporters == old @supporters + other.supporters

  for month in 0..month_count {
    edit totals = @months[month]
    totals.books.add(other.months[month].books)
    totals.census.add(other.months[month].census)
    totals.opted_out += other.months[month].opted_out
    totals.worn_out += other.months[month].worn_out
  }

  @supporters += other.supporters
}

pub fn Outcome.books(self) -> Books {
  var books = Books {}
  for month in @months { books.add(month.books) }
  books
}

pub fn Outcome.net(self) -> Money { @months.sum(month => month.books.net()) }

// The first year is 0.
pub fn Outcome.net_in_year(self, year: Int) -> Money {
  @months[year * 12..year * 12 + 12].sum(month => month.books.net())
}

pub fn Outcome.last_month(self) -> MonthTotals { @months[month_count - 1] }
