// Groups, calendars and plans for tests. Every helper that builds one by hand for several files is
// here. random_plans.tests generates them, and command.tests runs main on them.
import ./plan {
  Amount, Assumptions, Calendar, Costs, Group, Mailing, MailingKind, MonthOfYear, Percent, Plan,
  Rate,
}

pub const every_month: List<MonthOfYear> = [1, 2, 3, 4, 5, 6, 7, 8, 9, 10, 11, 12]

// In a quiet group or plan, nothing happens unless the test asks for it.
pub fn quiet_group() -> Group {
  Group {
    name: "Donors",
    supporters: 1,
    gift: 50,
    monthly_gift: 10,
    response: 0.0,
    lapsed_response: 0.0,
    monthly_response: 0.0,
    opt_out: 0.0,
    fatigue: 0.0,
  }
}

pub fn quiet_plan(group: Group) -> Plan {
  Plan {
    yearly_cap: 366,
    costs: Costs { appeal: 1, monthly_ask: 2, thank_you: 0.50, payment_reminder: 0.25 },
    assumptions: Assumptions {
      recovery: 0.0,
      warmth: 0.0,
      spread: 0.0,
      cancel: 0.0,
      payment_failure: 0.0,
      fix_with_reminder: 0.0,
      fix_alone: 0.0,
    },
    groups: [group],
    calendars: [],
  }
}

// People who only ever answer appeals. `rates` are the response, and the lapsed response.
pub fn givers(
  name: Str,
  supporters: Int,
  gift: Amount,
  rates: (Rate, Rate),
  fatigue: Rate,
) -> Group {
  (response, lapsed_response) = rates
  Group {
    ..quiet_group(),
    name,
    supporters,
    gift,
    monthly_gift: 0,
    response,
    lapsed_response,
    fatigue,
  }
}

const example_costs = Costs {
  appeal: 0.85,
  monthly_ask: 1.40,
  thank_you: 0.60,
  payment_reminder: 1,
}

// A plan such as a user would write, with the example's prices and cap.
pub fn plan_of(
  groups: [Group],
  calendars: [Calendar],
  seed: Int = 1,
  yearly_cap: Int = 14,
  fatigue_tests: [Percent] = [50, 200],
  assumptions: Assumptions = Assumptions {},
) -> Plan {
  Plan { seed, yearly_cap, costs: example_costs, assumptions, fatigue_tests, groups, calendars }
}

pub fn sending(send: MailingKind, months: [MonthOfYear]) -> Mailing { Mailing { send, months } }

pub fn appeals(name: Str, months: [MonthOfYear]) -> Calendar {
  Calendar { name, mailings: if months.is_empty() { [] } else { [sending(:appeal, months)] } }
}
