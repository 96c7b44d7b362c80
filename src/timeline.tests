import ./plan { Group }
import ./samples { appeals, quiet_group, quiet_plan }
import ./simulation { simulate_plan }

// The writer may quote any cell, so the text is read back and not compared as it is.
fn rows_for(name: Str) -> List<Row> {
  var plan = quiet_plan(Group { ..quiet_group(), supporters: 3, starts_as: :lapsed, opt_out: 1.0 })
  plan.groups.push(Group {
    ..quiet_group(),
    starts_as: :monthly,
    monthly_gift: 1.25,
    yearly_cap: 0,
  })

  plan.calendars = [appeals("None", []), appeals(name, [2])]
  csv.decode<Row>(text(["None", name], simulate_plan(plan, 100).outcomes), ',')
}

test "there's a row for each calendar and month" {
  rows = rows_for("Spring")
  expect rows.size == 240
  expect rows[119].calendar == "None" and rows[119].year == 10 and rows[119].month == 12
  expect rows[121] == Row {
    calendar: "Spring",
    year: 1,
    month: 2,
    raised: 1.25,
    spent: 3,
    net: -1.75,
    contacts: 3,
    held_back: 1,
    one_time: 0,
    monthly: 1,
    payment_failed: 0,
    lapsed: 3,
    opted_out: 3,
    worn_out: 3,
  }
}

test "a name can't break a row or run as a formula" {
  expect rows_for(`Ask, "thank"`)[120].calendar == `Ask, "thank"`
  expect not rows_for("=1+1")[120].calendar.starts_with("=")
}
