// Plans of appeals to one-time givers, at the example's prices, and a way to run main on them.
import json
import server/scenarios { CommandResult, run_command, write_file }
import ./main
import ./plan { Amount, Calendar, Costs, Group, Plan, Rate }
import ./samples { quiet_group }

// `rates` are the response, and the lapsed response.
pub fn givers(
  name: Str,
  supporters: Int,
  gift: Amount,
  rates: (Rate, Rate),
  fatigue: Rate,
) -> Group {
  (response, lapsed_response) = rates
  Group {
    ..quiet_group(),
    name,
    supporters,
    gift,
    monthly_gift: 0,
    response,
    lapsed_response,
    fatigue,
  }
}

pub fn plan_of(groups: [Group], calendars: [Calendar]) -> Plan {
  costs = Costs { appeal: 0.85, monthly_ask: 1.40, thank_you: 0.60, payment_reminder: 1 }
  Plan { yearly_cap: 14, costs, fatigue_tests: [50, 200], groups, calendars }
}

pub fn expect_output(options: Str, plan: Plan, output: Str) {
  scenarios.run(main.main, autostart: false, () => {
    write_file("plan.json", json.encode(plan))
    expect run_command("{options} plan.json") == CommandResult { stdout: "{output}\n" }
  })
}
