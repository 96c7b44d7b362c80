// Each calendar's months as CSV, for a spreadsheet.
import csv
import ./outcome { Outcome }
import ./plan { Money }

data Row {
  calendar: Text,
  year: Int,
  month: Int,
  raised: Money,
  spent: Money,
  net: Money,
  contacts: Int,
  held_back: Int,
  one_time: Int,
  monthly: Int,
  payment_failed: Int,
  lapsed: Int,
  opted_out: Int,
  worn_out: Int,
}

Row is csv.Csv

// `names` and `outcomes` have one for each calendar.
pub fn text(names: [Text], outcomes: [Outcome]) -> Text {
  var writer = csv.Writer.for_people(',', line_ending: :lf)
  writer.write_header<Row>()
  for at, outcome in outcomes {
    for month, totals in outcome.months {
      row = Row {
        calendar: names[at],
        year: month / 12 + 1,
        month: month % 12 + 1,
        raised: totals.books.raised,
        spent: totals.books.spent,
        net: totals.books.net(),
        contacts: totals.books.contacts,
        held_back: totals.books.held_back,
        one_time: totals.census.one_time,
        monthly: totals.census.monthly,
        payment_failed: totals.census.payment_failed,
        lapsed: totals.census.lapsed,
        opted_out: totals.opted_out,
        worn_out: totals.worn_out,
      }

      writer.write_record(row) catch _ { panic("a Row has only plain cells") }
    }
  }

  writer.take_text()
}
