// The report that people read.
import unicode { Align }
import ./lineup { Lineup }
import ./mix { Mix }
import ./outcome { Outcome, year_count }
import ./plan { Group, Money, Percent, Plan, as_assumed }
import ./scope { Scope }
import ./scores { Scores }
import ./study { Side, Study, constant_leader }

// `outcomes` has one for each calendar, under the plan's own fatigue rates.
pub fn text(plan: Plan, scope: Scope, outcomes: [Outcome], study: Study) -> Text {
  supporters = scope.supporters(plan).with_commas()
  in_group = if scope.group is some(at) { " in \"{plan.groups[at].name}\"" } else { "" }
  names = Lineup.new(plan, scope.mix).names(plan)
  sections = [
    "Ten years of {supporters} invented supporters{in_group} (seed {plan.seed})\n",
    income_table(names, outcomes),
    supporter_table(names, outcomes),
    fatigue_table(names, study),
    "{verdict(plan, scope, study).join("\n")}\n",
  ]
  sections.join("\n")
}

// What each group nets under each calendar, and which one it's sent.
pub fn group_table(plan: Plan, mix: Mix) -> Text {
  names = Lineup.new(plan, none).names(plan)
  var heading: List<Text> = ["NET INCOME BY GROUP"]
  heading.extend(names)
  var rows: List<List<Text>> = [heading + ["Send"]]
  for at, group in mix.groups {
    var row: List<Text> = [plan.groups[at].name]
    for net in group.nets { row.push(money(net)) }
    row.push(names[mix.chosen[at]])
    rows.push(row)
  }

  var text = lay_out(rows)
  start = quoted_name(names, mix.start)
  text.add("Each group keeps {start} unless another calendar beats it there by more than luck.\n")
  if mix.to_test() is none { text.add("No group switches, so there is no mix to test.\n") }
  text
}

fn money(amount: Money) -> Text { amount.text().with_commas() }

// The first column is aligned left, and the rest hold numbers.
fn lay_out(rows: [List<Text>]) -> Text {
  alignments = List.filled_by(rows[0].size, at => if at == 0 { Align.left } else { Align.right })
  unicode.format_table(rows, alignments)
}

fn income_table(names: [Text], outcomes: [Outcome]) -> Text {
  var rows: List<List<Text>> = [
    ["INCOME", "Raised", "Mailing cost", "Net income", "Net in year 1", "Net in year 10"],
  ]
  for at, outcome in outcomes {
    books = outcome.books()
    rows.push([
      names[at],
      money(books.raised),
      money(books.spent),
      money(outcome.net()),
      money(outcome.net_in_year(0)),
      money(outcome.net_in_year(year_count - 1)),
    ])
  }

  lay_out(rows)
}

fn supporter_table(names: [Text], outcomes: [Outcome]) -> Text {
  var rows: List<List<Text>> = [
    [
      "SUPPORTERS", "Remaining", "Monthly", "Lapsed", "Opted out", "Worn out", "Contacts",
      "Held back",
    ],
  ]
  for at, outcome in outcomes {
    end = outcome.last_month()
    books = outcome.books()
    counts = [
      end.census.remaining(),
      end.census.monthly,
      end.census.lapsed,
      end.opted_out,
      end.worn_out_in_year_10,
      books.contacts,
      books.held_back,
    ]
    var row: List<Text> = [names[at]]
    for count in counts { row.push(count.with_commas()) }
    rows.push(row)
  }

  legend = """
    People are counted at the end of year 10. Remaining: not lapsed, so it includes Monthly.
    Worn out: opted out, or under half their first interest in any month of year 10.
    Held back: contacts that a cap stopped.
    """
  "{lay_out(rows)}{legend}\n"
}

fn fatigue_table(names: [Text], study: Study) -> Text {
  var heading: List<Text> = ["NET INCOME BY FATIGUE"]
  heading.extend(names)
  var rows: List<List<Text>> = [heading + ["Leader"]]
  for trial in study.trials {
    label = if trial.percent == as_assumed { "As assumed" } else { "{trial.percent}% of assumed" }
    var row: List<Text> = [label]
    for net in trial.scores.nets { row.push(money(net)) }
    row.push(leader_label(names, trial.scores))
    rows.push(row)
  }

  var text = lay_out(rows)
  if study.trials.any(trial => trial.scores.is_close) {
    text.add("Close: the lead is small enough to be luck, so another seed could change it.\n")
  }

  text
}

fn leader_label(names: [Text], scores: Scores) -> Text {
  name = names[scores.leader() else return "(tie)"]
  if scores.is_close { "{name} (close)" } else { name }
}

fn quoted_name(names: [Text], calendar: Int) -> Text { "\"{names[calendar]}\"" }

const rough_warning = "Take these as rough: with another seed, or at an untried percentage, the winner may change sooner."
const mix_warning = "It was chosen on these same people, which can flatter it. Try other seeds."

spec fn gives_tipping_point(line: Str) -> Bool { line.starts_with("If fatigue is") }

spec fn warns_after_tipping_points(lines: [Text]) -> Bool {
  every at, line in lines {
    if gives_tipping_point(line) { lines[at + 1..].has(rough_warning) }
  }
}

fn verdict(plan: Plan, scope: Scope, study: Study) -> List<Text> {
  // Nobody is left thinking that a group's fatigue was tested when it wasn't.
  spec nobody_tires = every group in scope.groups(plan) { group.fatigue == 0.0 }
  claim if nobody_tires {
    result.size == 3
      and result[2]
        == if scope.group is none {
          "No calendar is dependable: every group's fatigue is 0, so the tests vary nothing."
        } else {
          "No calendar is dependable: this group's fatigue is 0, so the tests vary nothing."
        }
  }

  claim every group in scope.groups(plan) {
    if group.fatigue == 0.0 and not nobody_tires {
      result.has("The tests don't vary \"{group.name}\", whose fatigue is 0.")
    }
  }

  // Each side's tipping point is given, and none without a warning after it.
  claim every side: Side {
    if study.tipping_point(side) is not none and not nobody_tires {
      result.has(tipping_point_line(Lineup.new(plan, scope.mix).names(plan), study, side))
    }
  }

  claim warns_after_tipping_points(result)

  // The mix is never called dependable without a warning.
  claim if scope.mix is not none and study.dependable == plan.calendars.size and not nobody_tires {
    result.has(mix_warning)
  }

  lineup = Lineup.new(plan, scope.mix)
  names = lineup.names(plan)
  opening: List<Text> = ["VERDICT", winner_line(names, study.assumed().scores)]
  if not scope.has_fatigue(plan) { return opening + [no_fatigue_line(scope)] }

  opening
    + tipping_point_lines(names, study)
    + dependable_lines(names, lineup, study)
    + untested_lines(scope.groups(plan))
}

fn winner_line(names: [Text], scores: Scores) -> Text {
  claim not gives_tipping_point(result)

  winner = scores.leader() else return "With fatigue as assumed, the top calendars tie."
  lead = money(scores.lead())
  caution = if scores.is_close { ", which could be luck" } else { "" }
  "With fatigue as assumed, {quoted_name(names, winner)} wins by {lead}{caution}."
}

fn no_fatigue_line(scope: Scope) -> Text {
  whose = if scope.group is none { "every group's" } else { "this group's" }
  "No calendar is dependable: {whose} fatigue is 0, so the tests vary nothing."
}

// A tie has no winner to change, and so gets no lines.
fn tipping_point_lines(names: [Text], study: Study) -> List<Text> {
  claim warns_after_tipping_points(result)

  if study.assumed().scores.leader() is none { return [] }
  var lines: List<Text> = [
    tipping_point_line(names, study, :lower),
    tipping_point_line(names, study, :higher),
  ]
  if study.if_lower is not none or study.if_higher is not none { lines.push(rough_warning) }
  lines
}

// Says how wrong the fatigue assumption must be, in one direction, to change the winner.
fn tipping_point_line(names: [Text], study: Study, side: Side) -> Text {
  // Each tipping point is reported on its own side, with the fatigue that it was found at.
  claim if side == :lower and study.if_lower is some(point) {
    lost = point.lost.percent
    result.starts_with("If fatigue is {as_assumed - lost}% lower ({lost}% of assumed), ")
  }

  claim if side == :higher and study.if_higher is some(point) {
    lost = point.lost.percent
    result.starts_with("If fatigue is {lost - as_assumed}% higher ({lost}% of assumed), ")
  }

  claim if study.tipping_point(side) is none { not gives_tipping_point(result) }

  if study.tipping_point(side) is some(found) {
    change = match found.lost.scores.leader() {
      some(calendar) => "{quoted_name(names, calendar)} wins instead"
      none => "the top calendars tie"
    }

    error = side.distance(found.lost.percent)
    return "If fatigue is {error}% {side.name} ({found.lost.percent}% of assumed), {change}."
  }

  furthest =
    study.trials.map(trial => side.distance(trial.percent)).max() else panic("100% is tried")
  if furthest == 0 { return "No {side.name} fatigue was tested." }
  "It still wins if fatigue is {furthest}% {side.name}, the furthest tested."
}

fn dependable_lines(names: [Text], lineup: Lineup, study: Study) -> List<Text> {
  claim every line in result { not gives_tipping_point(line) }

  lowest = study.trials[0].percent
  highest = study.trials[study.trials.size - 1].percent
  tests = "every fatigue test, from {lowest}% to {highest}% of assumed"
  if study.dependable is some(calendar) {
    line = "{quoted_name(names, calendar)} is dependable: it leads in {tests}."
    return if lineup.is_mix(calendar) { [line, mix_warning] } else { [line] }
  }

  leader =
    constant_leader(study.trials) else return ["No calendar is dependable: none leads in {tests}."]
  [
    "{quoted_name(names, leader)} leads in {tests}.",
    "No calendar is dependable, though, since a lead marked close could be luck.",
  ]
}

fn untested_lines(groups: [Group]) -> List<Text> {
  claim every line in result { not gives_tipping_point(line) }

  untested = groups.filter(group => group.fatigue == 0.0)
  untested.map(group => "The tests don't vary \"{group.name}\", whose fatigue is 0.")
}
