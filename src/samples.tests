// Plans for tests, in which nothing happens unless the test asks for it.
import ./plan { Assumptions, Calendar, Costs, Group, Mailing, MailingKind, MonthOfYear, Plan }

pub const every_month: List<MonthOfYear> = [1, 2, 3, 4, 5, 6, 7, 8, 9, 10, 11, 12]

pub fn quiet_group() -> Group {
  Group {
    name: "Donors",
    supporters: 1,
    gift: 50,
    monthly_gift: 10,
    response: 0.0,
    lapsed_response: 0.0,
    monthly_response: 0.0,
    opt_out: 0.0,
    fatigue: 0.0,
  }
}

pub fn quiet_plan(group: Group) -> Plan {
  Plan {
    yearly_cap: 366,
    costs: Costs { appeal: 1, monthly_ask: 2, thank_you: 0.50, payment_reminder: 0.25 },
    assumptions: Assumptions {
      recovery: 0.0,
      warmth: 0.0,
      spread: 0.0,
      cancel: 0.0,
      payment_failure: 0.0,
      fix_with_reminder: 0.0,
      fix_alone: 0.0,
    },
    groups: [group],
    calendars: [],
  }
}

pub fn sending(send: MailingKind, months: [MonthOfYear]) -> Mailing { Mailing { send, months } }

pub fn appeals(name: Str, months: [MonthOfYear]) -> Calendar {
  Calendar { name, mailings: if months.is_empty() { [] } else { [sending(:appeal, months)] } }
}
