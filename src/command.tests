// Every helper that runs the real main is here. It runs on a simulated machine.
import json
import server/scenarios { CommandResult, run_command, write_file }
import ./main
import ./plan { Plan }

// `scene` gets a machine that has `source` in plan.json.
pub fn with_plan_file(source: [u8], scene: fn()) {
  scenarios.run(main.main, autostart: false, () => {
    write_file("plan.json", source)
    scene()
  })
}

pub fn run_on_source(options: Str, source: [u8]) -> CommandResult {
  var outcome = CommandResult {}
  with_plan_file(source, () => { outcome = run_command("{options} plan.json") })
  outcome
}

pub fn run(options: Str, plan: Plan) -> CommandResult { run_on_source(options, json.encode(plan)) }

// What a run prints. It has to succeed, with no complaint.
pub fn printed(options: Str, plan: Plan) -> Text {
  outcome = run(options, plan)
  expect outcome.exit_code == 0 and outcome.stderr == ""
  outcome.stdout
}

// `output` leaves out the last newline, as a multi-line string does.
pub fn expect_output(options: Str, plan: Plan, output: Str) {
  expect printed(options, plan) == "{output}\n"
}
