// Reads back what the command prints for generated plans, and checks it against the plain model.
// Nothing here comes from the report's own code, or from the search for a tipping point.
import server/scenarios
import ./command { printed }
import ./model { PlainMonth, PlainTrial, plain_mix, plain_trial }
import ./plan { Group, Plan }
import ./random_plans { any_divided_plan, any_plan }
import ./samples { appeals, quiet_group, quiet_plan }

fn money(cents: Int) -> Text {
  whole = (cents.abs() / 100).with_commas()
  "{if cents < 0 { "-" } else { "" }}{whole}.{(cents.abs() % 100).zero_pad(2)}"
}

fn net(months: [PlainMonth]) -> Int { months.sum(month => month.raised - month.spent) }

// A section's lines, with " | " in place of the padding between cells.
fn rows_of(section: Str) -> List<Text> {
  section.lines().map(line => {
    line.split_text("  ").map(cell => cell.trim()).filter(cell => cell != "").join(" | ")
  })
}

fn income_rows(assumed: PlainTrial) -> List<Text> {
  var rows: List<Text> = [
    "INCOME | Raised | Mailing cost | Net income | Net in year 1 | Net in year 10",
  ]
  for at, outcome in assumed.outcomes {
    cells = [
      outcome.months.sum(month => month.raised),
      outcome.months.sum(month => month.spent),
      outcome.nets.sum(),
      net(outcome.months[..12]),
      net(outcome.months[108..]),
    ]
    rows.push("{assumed.names()[at]} | {cells.map(cents => money(cents)).join(" | ")}")
  }

  rows
}

fn supporter_rows(assumed: PlainTrial) -> List<Text> {
  var rows: List<Text> = [
    "SUPPORTERS | Remaining | Monthly | Lapsed | Opted out | Worn out | Contacts | Held back",
  ]
  for at, outcome in assumed.outcomes {
    end = outcome.months[119]
    [one_time, monthly, payment_failed, lapsed] = end.in_state
    cells = [
      one_time + monthly + payment_failed,
      monthly,
      lapsed,
      end.opted_out,
      outcome.worn_out_in_year_10,
      outcome.months.sum(month => month.contacts),
      outcome.months.sum(month => month.held_back),
    ]
    rows.push("{assumed.names()[at]} | {cells.map(count => count.with_commas()).join(" | ")}")
  }

  rows
}

fn fatigue_rows(trials: [PlainTrial]) -> List<Text> {
  names = trials[0].names()
  var rows: List<Text> = ["NET INCOME BY FATIGUE | {names.join(" | ")} | Leader"]
  for trial in trials {
    label = if trial.percent == 100 { "As assumed" } else { "{trial.percent}% of assumed" }
    nets = trial.nets().map(cents => money(cents)).join(" | ")
    leader = if trial.leader() is some(at) { names[at] } else { "(tie)" }
    rows.push("{label} | {nets} | {leader}{if trial.is_close() { " (close)" } else { "" }}")
  }

  if trials.any(trial => trial.is_close()) {
    rows.push("Close: the lead is small enough to be luck, so another seed could change it.")
  }

  rows
}

fn quoted(trial: PlainTrial, calendar: Int) -> Text { "\"{trial.names()[calendar]}\"" }

// `trials` start at the assumed fatigue, and move away from it on one side. The lead may change
// hands more than once, so this takes the printed tipping point and checks that it is one.
fn expect_margin(line: Str, trials: [PlainTrial], side: Str, step: Int) {
  winner = trials[0].leader()
  first_loss = trials.find_where(trial => trial.leader() != winner) else {
    furthest = (trials[trials.size - 1].percent - 100) * step
    expect line
      == if furthest == 0 {
        "No {side} fatigue was tested."
      } else {
        "It still wins if fatigue is {furthest}% {side}, the furthest tested."
      }

    return
  }

  expect line.starts_with("If fatigue is ")
  error = line.trim_prefix("If fatigue is ").cut('%').0.to_int() else panic("it has a number")
  percent = 100 + error * step
  expect trials[first_loss - 1].percent * step < percent * step <= trials[first_loss].percent * step
  expect trials[0].under(percent - step).leader() == winner

  leader = trials[0].under(percent).leader()
  expect leader != winner
  change = if leader is some(at) {
    "{quoted(trials[0], at)} wins instead"
  } else {
    "the top calendars tie"
  }

  expect line == "If fatigue is {error}% {side} ({percent}% of assumed), {change}."
}

fn opening(assumed: PlainTrial) -> Text {
  winner = assumed.leader() else return "With fatigue as assumed, the top calendars tie."
  ranked = assumed.nets().sorted().reversed()
  caution = if assumed.is_close() { ", which could be luck" } else { "" }
  lead = money(ranked[0] - ranked[1])
  "With fatigue as assumed, {quoted(assumed, winner)} wins by {lead}{caution}."
}

// `lines` follow the verdict's first sentence, and say what the fatigue tests showed.
fn expect_findings(lines: [Text], trials: [PlainTrial]) {
  downward = trials.filter(trial => trial.percent <= 100).reversed()
  upward = trials.filter(trial => trial.percent >= 100)
  lowest = downward[downward.size - 1].percent
  tests = "every fatigue test, from {lowest}% to {upward[upward.size - 1].percent}% of assumed"
  none_leads = "No calendar is dependable: none leads in {tests}."
  winner = upward[0].leader() else {
    expect lines == [none_leads]
    return
  }

  name = quoted(trials[0], winner)
  expect_margin(lines[0], downward, "lower", -1)
  expect_margin(lines[1], upward, "higher", 1)
  if trials.any(trial => trial.leader() != winner) {
    // On that test's side, the sentence gives a tipping point.
    expect lines[2..] == [
      "Take these as rough: with another seed, or at an untried percentage, the winner may change sooner.",
      none_leads,
    ]
  } else if trials.any(trial => trial.is_close()) {
    expect lines[2..] == [
      "{name} leads in {tests}.",
      "No calendar is dependable, though, since a lead marked close could be luck.",
    ]
  } else if winner == trials[0].plan.calendars.size {
    expect lines[2..] == [
      "\"Best mix\" is dependable: it leads in {tests}.",
      "It was chosen on these same people, which can flatter it. Try other seeds.",
    ]
  } else {
    expect lines[2..] == ["{name} is dependable: it leads in {tests}."]
  }
}

fn expect_verdict(lines: [Text], plan: Plan, assumed: PlainTrial, trials: [PlainTrial]) {
  expect lines[..2] == ["VERDICT", opening(assumed)]
  if assumed.only is some(at) {
    if plan.groups[at].fatigue > 0.0 { return expect_findings(lines[2..], trials) }
    expect lines[2..]
      == ["No calendar is dependable: this group's fatigue is 0, so the tests vary nothing."]
    return
  }

  untested = plan.groups.filter(group => group.fatigue == 0.0)
  if untested.size == plan.groups.size {
    expect lines[2..]
      == ["No calendar is dependable: every group's fatigue is 0, so the tests vary nothing."]
    return
  }

  end = lines.size - untested.size
  expect lines[end..]
    == untested.map(group => "The tests don't vary \"{group.name}\", whose fatigue is 0.")
  expect_findings(lines[2..end], trials)
}

fn expect_plain_report(report: Str, plan: Plan, only: Int? = none, mix: List<Int>? = none) {
  sections = report.split_text("\n\n").map(section => rows_of(section))
  expect sections.size == 5

  assumed = plain_trial(plan, 100, only, mix)
  count = assumed.outcomes[0].nets.size
  in_group = if only is some(at) { " in \"Group {at}\"" } else { "" }
  expect sections[0] == ["Ten years of {count} invented supporters{in_group} (seed {plan.seed})"]
  expect sections[1] == income_rows(assumed)
  expect sections[2][..sections[2].size - 3] == supporter_rows(assumed)  // A legend follows.

  var percents = plan.fatigue_tests.map(percent => Int(percent)) + [100]
  percents.sort()
  percents.dedup()
  trials = percents.map(percent => assumed.under(percent))
  expect sections[3] == fatigue_rows(trials)
  expect_verdict(sections[4], plan, assumed, trials)
}

fn csv_lines(plan: Plan, only: Int? = none, mix: List<Int>? = none) -> List<Text> {
  var lines: List<Text> = [
    "calendar,year,month,raised,spent,net,contacts,held_back,"
      + "one_time,monthly,payment_failed,lapsed,opted_out,worn_out",
  ]
  assumed = plain_trial(plan, 100, only, mix)
  for at, outcome in assumed.outcomes {
    for year in 1..=10 {
      for month in 1..=12 {
        totals = outcome.months[12 * year + month - 13]
        amounts =
          [totals.raised, totals.spent, net([totals])].map(cents => money(cents).replace(",", ""))
        var counts: List<Int> = [totals.contacts, totals.held_back]
        counts.extend(totals.in_state)
        counts.extend([totals.opted_out, totals.worn_out])
        cells = amounts + counts.map(count => "{count}")
        lines.push("{assumed.names()[at]},{year},{month},{cells.join(",")}")
      }
    }
  }

  lines
}

// The writer may quote any cell, and quotes a row that has a negative amount.
fn unquoted_lines(csv: Str) -> List<Text> { csv.lines().map(line => line.replace("\"", "")) }

test "every figure and verdict in the report is the plain model's" (seed: Int) with scenarios {
  plan = any_plan(seed)
  expect_plain_report(printed("", plan), plan)
}

test "every cell of the CSV is the plain model's" (seed: Int) with scenarios {
  plan = any_plan(seed)
  expect unquoted_lines(printed("--csv", plan)) == csv_lines(plan)
}

test "one group's report and CSV are the plain model's" (seed: Int, pick: u8) with scenarios {
  plan = any_plan(seed)
  group = Int(pick) % plan.groups.size
  option = "--group 'GROUP {group}'"
  expect_plain_report(printed(option, plan), plan, group)
  expect unquoted_lines(printed("--csv {option}", plan)) == csv_lines(plan, group)
}

fn group_rows(plan: Plan, start: Int, chosen: [Int]) -> List<Text> {
  names = plan.calendars.map(calendar => "{calendar.name}")
  var rows: List<Text> = ["NET INCOME BY GROUP | {names.join(" | ")} | Send"]
  for at, group in plan.groups {
    nets = plain_trial(plan, 100, at).nets().map(cents => money(cents)).join(" | ")
    rows.push("{group.name} | {nets} | {names[chosen[at]]}")
  }

  rows.push(
    "Each group keeps \"{names[start]}\" unless another calendar beats it there by more than luck."
  )
  rows
}

// Returns the output.
fn expect_mix(plan: Plan) -> Text {
  (start, chosen) = plain_mix(plan)
  var rows = group_rows(plan, start, chosen), mix: List<Int>? = chosen
  if chosen.all(calendar => calendar == start) {
    rows.push("No group switches, so there is no mix to test.")
    mix = none
  }

  output = printed("--mix", plan)
  (heading, some(report)) = output.cut_text("\n\n") else panic("a report follows")
  expect rows_of(heading) == rows
  expect_plain_report(report, plan, mix: mix)
  expect unquoted_lines(printed("--mix --csv", plan)) == csv_lines(plan, mix: mix)
  output
}

test "the mix's table, report and CSV are the plain model's" with scenarios {
  set_time_limit(480s)
  var outputs = ""
  for seed in 0..40 { outputs.add(expect_mix(any_divided_plan(seed))) }

  phrases: List<Text> = [
    "No group switches",
    "Best mix (close)",
    `"Best mix" is dependable`,
    `"Best mix" leads in every`,
    "wins instead",
    "The tests don't vary",
  ]
  expect phrases.filter(phrase => not outputs.contains(phrase)) == []
}

// Free appeals, of which only the first is answered once fatigue has doubled. Generated plans
// seldom tip into a tie.
fn tied_when_tired() -> Plan {
  var plan = quiet_plan(Group { ..quiet_group(), supporters: 20, response: 1.0, fatigue: 0.5 })
  plan.costs.appeal = 0
  plan.calendars = [appeals("Once", [1]), appeals("Twice", [1, 2])]
  plan
}

test "each kind of verdict is checked against the plain model" with scenarios {
  set_time_limit(480s)
  var reports = ""
  for plan in List.filled_by(100, seed => any_plan(seed)) + [tied_when_tired()] {
    report = printed("", plan)
    expect_plain_report(report, plan)
    reports.add(report)
  }

  phrases: List<Text> = [
    "% lower (",
    "% higher (",
    "wins instead",
    "assumed), the top calendars tie",
    "as assumed, the top calendars tie",
    "It still wins",
    "No lower",
    "No higher",
    "which could be luck",
    "is dependable: it leads",
    "dependable, though",
    "Take these as rough",
    "none leads",
    "the tests vary nothing",
    "The tests don't vary",
  ]
  expect phrases.filter(phrase => not reports.contains(phrase)) == []
}
