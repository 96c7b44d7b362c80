const example: [u8] = embed "../examples/river-trust.json"

// Returns why the example is refused, once `before` has been replaced in it.
fn refusal(before: Str, after: Str) -> Text {
  _ = read(example.replace(before, after)) catch e { return e.message }
  "accepted"
}

test "the example is read, with defaults for what it leaves out" {
  plan = read(example)
  expect plan.supporters() == 10_000
  expect plan.costs.appeal == 0.85
  expect plan.groups.map(group => group.starts_as) == [:one_time, :one_time, :monthly]
  expect plan.assumptions.lapse_after_months == 24
  expect GivingState.all.all(state => plan.calendars[0].mailings[0].goes_to(state))
}

test "a bad value is refused, with its place" {
  expect refusal(`"response": 0.07`, `"response": 7`)
    == `"groups[0].response": must be from 0 to 1, so write 5% as 0.05`
  expect refusal(`"response": 0.07`, `"response": "NaN"`)
    == `"groups[0].response": must be from 0 to 1, so write 5% as 0.05`
  expect refusal(`"appeal": 0.85`, `"appeal": -1`) == `"costs.appeal": must be 0 to 1000000`
  expect refusal(`"appeal": 0.85`, `"appeal": 0.855`)
    == `"costs.appeal": must have at most 2 digits after the point`
  expect refusal("[12]", "[13]") == `"calendars[2].mailings[0].months[0]": must be 1 to 12`
  expect refusal(`"yearly_cap": 14`, `"yearly_cap": -1`) == `"yearly_cap": must be 0 to 366`
  expect refusal("Quarterly", `\u001b[2J`)
    == `"calendars[1].name": can't be blank or hold control characters`
}

test "a misspelled or missing setting is refused" {
  expect refusal(`"yearly_cap": 10`, `"yearly_cpa": 10`)
    == `"groups[2]": line 16: yearly_cpa isn't allowed here. Did you mean yearly_cap?`
  expect refusal(`"yearly_cap": 14,`, "") == `"yearly_cap": is needed`
}

test "thank_gifts is true or false, and false if it's left out" {
  is_on = each(true, false)
  plan = read(example.replace(`"Quarterly"`, `"Quarterly", "thank_gifts": ` + "{is_on}"))
  expect plan.calendars.map(calendar => calendar.thank_gifts) == [false, is_on, false]
}

test "any other thank_gifts is refused by name" {
  value = each(`"yes"`, `"true"`, "1", "0", "null", "[true]", `{}`)
  expect refusal(`"Quarterly"`, `"Quarterly", "thank_gifts": ` + value).contains("thank_gifts")
}

test "a bare word for thank_gifts isn't JSON, and is refused by its line" {
  word = each("True", "yes", "tru", "falsey")
  expect refusal(`"Quarterly"`, `"Quarterly", "thank_gifts": ` + word)
    .starts_with("must be JSON, but has a syntax error at line 31,")
}

test "a monthly ask can't choose its audience" {
  expect refusal("[5]", `[5], "to": ["lapsed"]`).contains("a monthly_ask is for one-time givers")
}

test "names have to differ" {
  expect refusal("Quarterly", "Every month ") == `two calendars are named "Every month"`
  expect refusal("Quarterly", "EVERY MONTH") == `two calendars are named "EVERY MONTH"`
  expect refusal("Loyal donors", "New donors") == `two groups are named "New donors"`
}

test "names that look the same are the same, however they were typed" {
  (first, second) = each(("Spring", "Spring\u{a0}"), ("No\u{eb}l", "Noe\u{308}l"))
  (earlier, later) = each(("Every month", "Quarterly"), ("New donors", "Loyal donors"))
  source = example.replace(earlier, first).replace(later, second)
  expect read(source) fails InvalidPlan { .. }
}

test "there's a limit on all groups together" {
  expect refusal("6000", "9996000") == "accepted"
  expect refusal("6000", "9996001") == "the groups hold more than 10,000,000 supporters"
}

test "there has to be something to compare" {
  plan = read(example)
  expect Plan { ..plan, groups: [] }.problem() == "a plan needs at least one group"
  expect Plan { ..plan, calendars: [plan.calendars[0]] }.problem()
    == "a plan needs at least two calendars to compare"
  expect Plan { ..plan, fatigue_tests: List.filled(each(0, 2), 100) }.problem()
    == "fatigue_tests needs a percentage other than 100"
}

test "a damaged plan is read or refused, and never panics" (position: u16, new_byte: u8?) {
  var source = copy example
  index = Int(position) % source.size
  if new_byte is some(byte) { source[index] = byte } else { source.truncate(index) }
  plan = read(source) catch e {
    expect not e.message.is_empty()
    return
  }

  expect plan.problem() is none
}
