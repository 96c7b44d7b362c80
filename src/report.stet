// The report that people read.
import unicode { Align }
import ./outcome { Outcome, year_count }
import ./plan { Money, Plan }

// `outcomes` has one for each calendar, under the plan's own fatigue rates.
pub fn text(plan: Plan, outcomes: [Outcome]) -> Text {
  supporters = plan.supporters().with_commas()
  sections = [
    "Ten years of {supporters} invented supporters (seed {plan.seed})\n",
    income_table(plan, outcomes),
    supporter_table(plan, outcomes),
  ]
  sections.join("\n")
}

fn money(amount: Money) -> Text { amount.text().with_commas() }

// The first column is aligned left, and the rest hold numbers.
fn lay_out(rows: [List<Text>]) -> Text {
  alignments = List.filled_by(rows[0].size, at => if at == 0 { Align.left } else { Align.right })
  unicode.format_table(rows, alignments)
}

fn income_table(plan: Plan, outcomes: [Outcome]) -> Text {
  var rows: List<List<Text>> = [
    ["INCOME", "Raised", "Mailing cost", "Net income", "Net in year 1", "Net in year 10"],
  ]
  for at, outcome in outcomes {
    books = outcome.books()
    rows.push([
      plan.calendars[at].name,
      money(books.raised),
      money(books.spent),
      money(outcome.net()),
      money(outcome.net_in_year(0)),
      money(outcome.net_in_year(year_count - 1)),
    ])
  }

  lay_out(rows)
}

fn supporter_table(plan: Plan, outcomes: [Outcome]) -> Text {
  var rows: List<List<Text>> = [
    [
      "SUPPORTERS", "Remaining", "Monthly", "Lapsed", "Opted out", "Worn out", "Contacts",
      "Held back",
    ],
  ]
  for at, outcome in outcomes {
    end = outcome.last_month()
    books = outcome.books()
    counts = [
      end.census.remaining(),
      end.census.monthly,
      end.census.lapsed,
      end.opted_out,
      end.worn_out,
      books.contacts,
      books.held_back,
    ]
    var row: List<Text> = [plan.calendars[at].name]
    for count in counts { row.push(count.with_commas()) }
    rows.push(row)
  }

  legend = """
    People are counted at the end of year 10. Remaining: not lapsed, so it includes Monthly.
    Worn out: opted out, or under half their first interest. Held back: contacts that a cap stopped.
    """
  "{lay_out(rows)}{legend}\n"
}
