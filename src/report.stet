// The report that people read.
import unicode { Align }
import ./outcome { Outcome, year_count }
import ./plan { Money, Percent, Plan, as_assumed }
import ./scope { Scope }
import ./scores { Scores }
import ./study { Side, Study, constant_leader }

// `outcomes` has one for each calendar, under the plan's own fatigue rates.
pub fn text(plan: Plan, scope: Scope, outcomes: [Outcome], study: Study) -> Text {
  supporters = scope.supporters(plan).with_commas()
  in_group = if scope.group is some(at) { " in \"{plan.groups[at].name}\"" } else { "" }
  sections = [
    "Ten years of {supporters} invented supporters{in_group} (seed {plan.seed})\n",
    income_table(plan, outcomes),
    supporter_table(plan, outcomes),
    fatigue_table(plan, study),
    "{verdict(plan, scope, study).join("\n")}\n",
  ]
  sections.join("\n")
}

fn money(amount: Money) -> Text { amount.text().with_commas() }

// The first column is aligned left, and the rest hold numbers.
fn lay_out(rows: [List<Text>]) -> Text {
  alignments = List.filled_by(rows[0].size, at => if at == 0 { Align.left } else { Align.right })
  unicode.format_table(rows, alignments)
}

fn income_table(plan: Plan, outcomes: [Outcome]) -> Text {
  var rows: List<List<Text>> = [
    ["INCOME", "Raised", "Mailing cost", "Net income", "Net in year 1", "Net in year 10"],
  ]
  for at, outcome in outcomes {
    books = outcome.books()
    rows.push([
      plan.calendars[at].name,
      money(books.raised),
      money(books.spent),
      money(outcome.net()),
      money(outcome.net_in_year(0)),
      money(outcome.net_in_year(year_count - 1)),
    ])
  }

  lay_out(rows)
}

fn supporter_table(plan: Plan, outcomes: [Outcome]) -> Text {
  var rows: List<List<Text>> = [
    [
      "SUPPORTERS", "Remaining", "Monthly", "Lapsed", "Opted out", "Worn out", "Contacts",
      "Held back",
    ],
  ]
  for at, outcome in outcomes {
    end = outcome.last_month()
    books = outcome.books()
    counts = [
      end.census.remaining(),
      end.census.monthly,
      end.census.lapsed,
      end.opted_out,
      end.worn_out,
      books.contacts,
      books.held_back,
    ]
    var row: List<Text> = [plan.calendars[at].name]
    for count in counts { row.push(count.with_commas()) }
    rows.push(row)
  }

  legend = """
    People are counted at the end of year 10. Remaining: not lapsed, so it includes Monthly.
    Worn out: opted out, or under half their first interest. Held back: contacts that a cap stopped.
    """
  "{lay_out(rows)}{legend}\n"
}

fn fatigue_table(plan: Plan, study: Study) -> Text {
  var heading: List<Text> = ["NET INCOME BY FATIGUE"]
  for calendar in plan.calendars { heading.push(calendar.name) }
  var rows: List<List<Text>> = [heading + ["Leader"]]
  for trial in study.trials {
    label = if trial.percent == as_assumed { "As assumed" } else { "{trial.percent}% of assumed" }
    var row: List<Text> = [label]
    for net in trial.scores.nets { row.push(money(net)) }
    row.push(leader_label(plan, trial.scores))
    rows.push(row)
  }

  var text = lay_out(rows)
  if study.trials.any(trial => trial.scores.is_close) {
    text.add("Close: the lead is small enough to be luck, so another seed could change it.\n")
  }

  text
}

fn leader_label(plan: Plan, scores: Scores) -> Text {
  name = plan.calendars[scores.leader() else return "(tie)"].name
  if scores.is_close { "{name} (close)" } else { name }
}

fn quoted_name(plan: Plan, calendar: Int) -> Text { "\"{plan.calendars[calendar].name}\"" }

const rough_warning = "Take these as rough: with another seed, or at an untried percentage, the winner may change sooner."

fn verdict(plan: Plan, scope: Scope, study: Study) -> List<Text> {
  // Nobody is left thinking that a group's fatigue was tested when it wasn't.
  spec nobody_tires = every group in scope.groups(plan) { group.fatigue == 0.0 }
  claim if nobody_tires {
    result.size == 3
      and result[2]
        == if scope.group is none {
          "No calendar is dependable: every group's fatigue is 0, so the tests vary nothing."
        } else {
          "No calendar is dependable: this group's fatigue is 0, so the tests vary nothing."
        }
  }

  claim every group in scope.groups(plan) {
    if group.fatigue == 0.0 and not nobody_tires {
      result.has("The tests don't vary \"{group.name}\", whose fatigue is 0.")
    }
  }

  // Each side's tipping point is given, and none without a warning after it.
  claim every side: Side {
    if study.tipping_point(side) is not none and not nobody_tires {
      result.has(margin_for_error(plan, study, side))
    }
  }

  claim every at, line in result {
    if line.starts_with("If fatigue is") { result[at + 1..].has(rough_warning) }
  }

  lowest = study.trials[0].percent
  highest = study.trials[study.trials.size - 1].percent
  scores = study.assumed().scores
  var lines: List<Text> = ["VERDICT"]
  if scores.leader() is some(winner) {
    lead = money(scores.lead())
    caution = if scores.is_close { ", which could be luck" } else { "" }
    lines.push("With fatigue as assumed, {quoted_name(plan, winner)} wins by {lead}{caution}.")
  } else {
    lines.push("With fatigue as assumed, the top calendars tie.")
  }

  if not scope.has_fatigue(plan) {
    whose = if scope.group is none { "every group's" } else { "this group's" }
    lines.push("No calendar is dependable: {whose} fatigue is 0, so the tests vary nothing.")
    return lines
  }

  if scores.leader() is not none {
    lines.push(margin_for_error(plan, study, :lower))
    lines.push(margin_for_error(plan, study, :higher))
    if study.if_lower is not none or study.if_higher is not none { lines.push(rough_warning) }
  }

  tests = "every fatigue test, from {lowest}% to {highest}% of assumed"
  if study.dependable is some(calendar) {
    lines.push("{quoted_name(plan, calendar)} is dependable: it leads in {tests}.")
  } else if constant_leader(study.trials) is some(calendar) {
    lines.push("{quoted_name(plan, calendar)} leads in {tests}.")
    lines.push("No calendar is dependable, though, since a lead marked close could be luck.")
  } else {
    lines.push("No calendar is dependable: none leads in {tests}.")
  }

  // The warning follows the heading, the winner and the two sides.
  prove every at, line in lines {
    if line.starts_with("If fatigue is") { at < 4 and lines.size > 4 and lines[4] == rough_warning }
  }

  untested = scope.groups(plan).filter(group => group.fatigue == 0.0)
  notes = untested.map(group => "The tests don't vary \"{group.name}\", whose fatigue is 0.")
  lines + notes
}

// Says how wrong the fatigue assumption must be, in one direction, to change the winner.
fn margin_for_error(plan: Plan, study: Study, side: Side) -> Text {
  // Each tipping point is reported on its own side, with the fatigue that it was found at.
  claim if side == :lower and study.if_lower is some(point) {
    lost = point.lost.percent
    result.starts_with("If fatigue is {as_assumed - lost}% lower ({lost}% of assumed), ")
  }

  claim if side == :higher and study.if_higher is some(point) {
    lost = point.lost.percent
    result.starts_with("If fatigue is {lost - as_assumed}% higher ({lost}% of assumed), ")
  }

  claim if study.tipping_point(side) is none { not result.starts_with("If fatigue is") }

  if study.tipping_point(side) is some(found) {
    change = match found.lost.scores.leader() {
      some(calendar) => "{quoted_name(plan, calendar)} wins instead"
      none => "the top calendars tie"
    }

    error = side.distance(found.lost.percent)
    return "If fatigue is {error}% {side.name} ({found.lost.percent}% of assumed), {change}."
  }

  furthest =
    study.trials.map(trial => side.distance(trial.percent)).max() else panic("100% is tried")
  if furthest == 0 { return "No {side.name} fatigue was tested." }
  "It still wins if fatigue is {furthest}% {side.name}, the furthest tested."
}
