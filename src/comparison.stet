// What the calendars net under one fatigue assumption, and how much of each gap could be luck. The
// fatigue tests and the mix both judge their leads by this.
import ./noise { Noise }
import ./outcome { net_cents }
import ./plan { Money, Percent, Plan }
import ./reruns { rerun_groups }
import ./scope { Scope, whole_plan }
import ./simulation { simulate_plan }

pub data Comparison { nets: List<Money>, noise: Noise }

pub fn compare_calendars(plan: Plan, percent: Percent, scope: Scope = whole_plan) -> Comparison {
  // Calendars are compared by ten years of net income.
  spec own = simulate_plan(plan, percent, scope)
  claim result.nets.size == own.outcomes.size
  claim every at, outcome in own.outcomes { result.nets[at].units == net_cents(outcome.months) }

  // Whether a lead is close is judged by the supporters and the reruns together.
  claim identical(result.noise, Noise.new(own.survey, rerun_groups(plan, percent, scope)))

  simulation = simulate_plan(plan, percent, scope)
  Comparison {
    nets: simulation.outcomes.map(outcome => outcome.net()),
    noise: Noise.new(simulation.survey, rerun_groups(plan, percent, scope)),
  }
}

pub spec fn Comparison.cents(self, calendar: Int) -> Int {
  if @nets.get(calendar) is some(net) { net.units } else { 0 }
}

// Whether `calendar` nets more than `rival`, by more than luck.
pub fn Comparison.beats(self, calendar: Int, rival: Int) -> Bool {
  // Other claims call this, so they wouldn't notice a slip in it.
  claim result
    == (@nets[calendar] > @nets[rival]
      and not @noise.could_explain(calendar, rival, @nets[calendar] - @nets[rival]))

  gain = @nets[calendar] - @nets[rival]
  gain > 0 and not @noise.could_explain(calendar, rival, gain)
}
