// A slow, plain version of the rules in README.md, compared with the simulation on generated plans.
// It shares only the plan's types and the dice with the real code.
import ./comparison { Comparison, compare_calendars }
import ./luck { Luck }
import ./noise { Noise }
import ./plan { Calendar, GivingState, Group, Money, Percent, Plan }
import ./random_plans { any_mix, any_plan }
import ./samples { appeals, givers, plan_of }
import ./scope { Scope }
import ./scores { Scores }
import ./simulation { simulate_plan }

data Event { month: Int, cents: Int }

// Everything that happened to one person.
data Diary {
  interest: F64 = 1.0,
  gifts: List<Event> = [],
  contacts: List<Event> = [],
  held_back: List<Int> = [],
  answers: List<Bool> = [],  // whether each appeal that was sent brought a gift
  opt_out_month: Int = 999,
  states: List<GivingState> = [],
  worn_out: List<Bool> = [],
}

fn cap(plan: Plan, group: Group) -> Int { min(plan.yearly_cap, group.yearly_cap else 999) }

fn Diary.send(edit self, plan: Plan, group: Group, month: Int, cost: Money, roll: F64) -> Bool {
  if @opt_out_month <= month { return false }
  if @contacts.count(contact => month - contact.month <= 11) == cap(plan, group) {
    @held_back.push(month)
    return false
  }

  @contacts.push(Event { month, cents: cost.units })
  if roll * @interest < group.opt_out { @opt_out_month = month }
  true
}

fn diary_of(plan: Plan, group: Group, calendar: Calendar, id: Int, percent: Int) -> Diary {
  luck = Luck.new(plan.seed, id)
  rates = plan.assumptions
  generosity = 1.0 + rates.spread * (2.0 * luck.roll(:generosity) - 1.0)
  impatience = 1.0 + rates.spread * (2.0 * luck.roll(:patience) - 1.0)
  fatigue = group.fatigue * impatience * F64(percent) / 100.0
  gift = whole(F64(group.gift.units) * generosity + 0.5)
  monthly_gift = whole(F64(group.monthly_gift.units) * generosity + 0.5)
  var diary = Diary {}, state = group.starts_as, months_failing = 0
  var idle_months = whole(luck.roll(:last_gift) * F64(rates.lapse_after_months))
  for month in 0..120 {
    idle_months += 1
    diary.interest += rates.recovery * (1.0 - diary.interest)
    if state == :monthly {
      if luck.roll(:payment_fails, month) < rates.payment_failure { state = :payment_failed }
      if luck.roll(:cancels, month) * diary.interest < rates.cancel { state = :lapsed }
      if state == :monthly { diary.gifts.push(Event { month, cents: monthly_gift }) }
    } else if state == :payment_failed {
      months_failing += 1
      reminded = months_failing == 1
        and diary.send(
          plan,
          group,
          month,
          plan.costs.payment_reminder,
          luck.roll(:opts_out, month, 3),
        )
      chance = diary.interest * (if reminded { rates.fix_with_reminder } else { rates.fix_alone })
      if months_failing == 3 { state = :lapsed }
      if luck.roll(:payment_is_fixed, month) < chance {
        state = :monthly
        diary.gifts.push(Event { month, cents: monthly_gift })
      }

      if reminded { diary.interest *= max(1.0 - fatigue / 4.0, 0.0) }
    }

    if state != :payment_failed { months_failing = 0 }

    listed_as = state
    var turns = [0, 1, 2]  // which dice the next appeal, monthly ask and thank-you get
    for mailing in calendar.mailings {
      audience: List<GivingState> = if mailing.send == :monthly_ask {
        [:one_time]
      } else {
        mailing.to else GivingState.all
      }

      for listed_month in mailing.months {
        if listed_month != month % 12 + 1 or not audience.has(listed_as) { continue }
        kind = Int(mailing.send)
        turn = turns[kind]
        turns[kind] += 4
        cost = [plan.costs.appeal, plan.costs.monthly_ask, plan.costs.thank_you][kind]
        if not diary.send(plan, group, month, cost, luck.roll(:opts_out, month, turn)) { continue }

        response = if state == :lapsed { group.lapsed_response } else { group.response }
        gives =
          mailing.send == :appeal and luck.roll(:gives, month, turn) < response * diary.interest
        if mailing.send == :appeal { diary.answers.push(gives) }
        if gives {
          diary.gifts.push(Event { month, cents: gift })
          idle_months = 0
          if state == :lapsed { state = :one_time }
        }

        signs_up = mailing.send == :monthly_ask
          and state == :one_time
          and luck.roll(:starts_monthly, month, turn) < group.monthly_response * diary.interest
        if signs_up { state = :monthly }
        is_thanks = mailing.send == :thank_you
        if gives or is_thanks { diary.interest += rates.warmth * (2.0 - diary.interest) }
        diary.interest *= max(1.0 - (if is_thanks { fatigue / 4.0 } else { fatigue }), 0.0)

        if not calendar.thank_gifts or not (gives or signs_up) { continue }
        roll = luck.roll(:opts_out, month, -1 - turn)
        if diary.send(plan, group, month, plan.costs.thank_you, roll) {
          diary.interest += rates.warmth * (2.0 - diary.interest)
          diary.interest *= max(1.0 - fatigue / 4.0, 0.0)
        }
      }
    }

    if state == :one_time and idle_months >= rates.lapse_after_months { state = :lapsed }
    diary.states.push(state)
    diary.worn_out.push(diary.interest < 0.5 or diary.opt_out_month <= month)
  }

  diary
}

fn Diary.net(self) -> Int {
  @gifts.sum(gift => gift.cents) - @contacts.sum(sent => sent.cents)
}

fn whole(number: F64) -> Int { number.floor().to_int() else panic("it's small") }

// One calendar's totals in one month. Money is in cents.
pub data PlainMonth {
  raised: Int = 0,
  spent: Int = 0,
  contacts: Int = 0,
  held_back: Int = 0,
  in_state: [Int; 4] = [0; 4],  // in the order of GivingState
  opted_out: Int = 0,
  worn_out: Int = 0,
}

// `nets` has the cents that each supporter brought in.
pub data PlainOutcome { months: List<PlainMonth>, nets: List<Int>, worn_out_in_year_10: Int }

// For each calendar that's compared, what it sends to each group. A mix comes last.
fn sendings(plan: Plan, mix: List<Int>?) -> List<List<Calendar>> {
  var all_sent = plan.calendars.map(calendar => List.filled(plan.groups.size, calendar))
  if mix is some(chosen) { all_sent.push(chosen.map(at => plan.calendars[at])) }
  all_sent
}

fn plain_outcome(plan: Plan, sent_to: [Calendar], percent: Int, only: Int?) -> PlainOutcome {
  var months = List.filled(120, PlainMonth {}), nets = List<Int>(), id = -1
  var worn_out_in_year_10 = 0
  for at, group in plan.groups {
    for _ in 0..group.supporters {
      id += 1
      if only is not none and only != at { continue }
      diary = diary_of(plan, group, sent_to[at], id, percent)
      nets.push(diary.net())
      if diary.worn_out[108..].has(true) { worn_out_in_year_10 += 1 }
      for gift in diary.gifts { months[gift.month].raised += gift.cents }
      for month in diary.held_back { months[month].held_back += 1 }
      for sent in diary.contacts {
        months[sent.month].spent += sent.cents
        months[sent.month].contacts += 1
      }

      for month in 0..120 {
        months[month].in_state[Int(diary.states[month])] += 1
        if diary.opt_out_month <= month { months[month].opted_out += 1 }
        if diary.worn_out[month] { months[month].worn_out += 1 }
      }
    }
  }

  PlainOutcome { months, nets, worn_out_in_year_10 }
}

// Every calendar, under one fatigue assumption. `only` is the one group that counts, if any.
pub data PlainTrial {
  plan: Plan,
  percent: Int,
  only: Int?,
  mix: List<Int>?,
  outcomes: List<PlainOutcome>,
}

pub fn plain_trial(
  plan: Plan,
  percent: Int,
  only: Int? = none,
  mix: List<Int>? = none,
) -> PlainTrial {
  PlainTrial {
    plan,
    percent,
    only,
    mix,
    outcomes: sendings(plan, mix).map(sent_to => plain_outcome(plan, sent_to, percent, only)),
  }
}

pub fn PlainTrial.under(self, percent: Int) -> PlainTrial {
  plain_trial(@plan, percent, @only, @mix)
}

pub fn PlainTrial.names(self) -> List<Text> {
  own = @plan.calendars.map(calendar => "{calendar.name}")
  if @mix is none { own } else { own + ["Best mix"] }
}

pub fn PlainTrial.nets(self) -> List<Int> { @outcomes.map(outcome => outcome.nets.sum()) }

pub fn PlainTrial.leader(self) -> Int? {
  nets = @nets()
  nets.find_where(net => nets.count(other => other >= net) == 1)
}

// The diaries of a group's people, under each calendar. Run 0 has its own people, and the rest have
// new ones.
fn PlainTrial.run(self, at: Int, run: Int) -> List<List<Diary>> {
  group = @plan.groups[at]
  first = @plan.groups[..at].sum(earlier => earlier.supporters)
    + run * @plan.groups.sum(other => other.supporters)
  sendings(@plan, @mix).map(sent_to => {
    List.filled_by(group.supporters, person => {
      diary_of(@plan, group, sent_to[at], first + person, @percent)
    })
  })
}

data PlainGroup {
  group: Group,
  runs: List<List<List<Int>>>,  // the cents brought in, by run, calendar and person
  answers: List<List<Bool>>,    // its own people's, by calendar
}

// Every group that counts.
data PlainRuns { groups: List<PlainGroup> }

// No plan here has handfuls with over 80 people in all, which would be rerun less.
table rerun_count(supporters: Int) -> Int {
  1..=4       => 100
  5..=1000    => 8
  1001..=2000 => 4
  2001..=4000 => 2
  else        => 0
}

fn PlainTrial.runs(self) -> PlainRuns {
  var groups = List<PlainGroup>()
  for at, group in @plan.groups {
    if @only is not none and @only != at { continue }
    runs = List.filled_by(1 + rerun_count(group.supporters), run => {
      @run(at, run).map(diaries => diaries.map(diary => diary.net()))
    })

    answers = @run(at, 0).map(diaries => diaries.flat_map(diary => diary.answers))
    groups.push(PlainGroup { group, runs, answers })
  }

  PlainRuns { groups }
}

fn variance_of(gaps: [Int]) -> F64 {
  mean = F64(gaps.sum()) / F64(gaps.size)
  gaps.sum(gap => (F64(gap) - mean).powi(2)) / F64(gaps.size - 1)
}

// The largest lead, in cents, that's close.
fn PlainRuns.limit_of_luck(self, leader: Int, rival: Int) -> Int {
  var of_handfuls = 0.0, of_large_groups = 0.0, of_own_people = 0.0, of_reruns = 0.0
  var setbacks = List.filled(100, 0)  // how much of the lead each rerun of the handfuls takes away
  var missed_gift = 0
  for PlainGroup { group, runs, answers } in @groups {
    could_give = group.response > 0.0 or group.lapsed_response > 0.0
    if could_give and answers[rival].size > answers[leader].size and not answers[rival].has(true) {
      missed_gift = max(missed_gift, group.gift.units)
    }

    people = runs[0][0].size
    gaps = runs.map(run => List.filled_by(people, at => run[leader][at] - run[rival][at]))
    if people <= 4 {
      of_handfuls += F64(people) * variance_of(gaps.flat_map(run => run))
      for at, rerun in gaps[1..] { setbacks[at] += gaps[0].sum() - rerun.sum() }
    } else if people > 4000 {
      of_large_groups += F64(people) * variance_of(gaps[0])
    } else {
      of_own_people += F64(people) * variance_of(gaps[0])
      of_reruns += F64(people) * gaps[1..].sum(run => variance_of(run)) / F64(gaps.size - 1)
    }
  }

  often_undone = setbacks.filter(lead => setbacks.count(setback => setback >= lead) > 10)
  variance = of_handfuls + of_large_groups + max(of_own_people, of_reruns)
  two_deviations = whole(2.0 * variance.sqrt())
  max(max(two_deviations, missed_gift), often_undone.max() else panic("all of them undo the least"))
}

fn PlainTrial.is_close_to_any(self, leader: Int, rivals: [Int]) -> Bool {
  nets = @nets()
  runs = @runs()
  rivals.any(rival => nets[leader] - nets[rival] <= runs.limit_of_luck(leader, rival))
}

pub fn PlainTrial.is_close(self) -> Bool {
  leader = @leader() else return false
  @is_close_to_any(leader, List.filled_by(@outcomes.size, at => at).filter(at => at != leader))
}

// The calendars from the highest net income down. The sort keeps ties in the plan's order.
fn PlainTrial.ranking(self) -> List<Int> {
  nets = @nets()
  List.filled_by(nets.size, at => at).sorted_by(at => -nets[at])
}

// The calendar that every group starts on, and the one that each is sent.
pub fn plain_mix(plan: Plan) -> (Int, List<Int>) {
  start = plain_trial(plan, 100).ranking()[0]
  chosen = List.filled_by(plan.groups.size, group => {
    own = plain_trial(plan, 100, group)
    better = own.ranking().filter(at => own.nets()[at] > own.nets()[start])
    better.first_where(at => not own.is_close_to_any(at, [start])) else start
  })

  (start, chosen)
}

// Floats may round the limit by a cent.
fn expect_limit_of_luck(noise: Noise, leader: Int, rival: Int, limit: Int) {
  expect noise.could_explain(leader, rival, Money.units(max(limit - 1, 0)))
  expect not noise.could_explain(leader, rival, Money.units(limit + 2))
}

// Returns the scores that both agree on.
fn expect_same_as_plain(plan: Plan, percent: Percent, scope: Scope = Scope {}) -> Scores {
  plain = plain_trial(plan, percent, scope.group, scope.mix)
  simulation = simulate_plan(plan, percent, scope)
  expect simulation.outcomes.size == plain.outcomes.size
  for at, outcome in simulation.outcomes {
    for month, totals in outcome.months {
      census = totals.census
      expect plain.outcomes[at].months[month] == PlainMonth {
        raised: totals.books.raised.units,
        spent: totals.books.spent.units,
        contacts: totals.books.contacts,
        held_back: totals.books.held_back,
        in_state: [census.one_time, census.monthly, census.payment_failed, census.lapsed],
        opted_out: totals.opted_out,
        worn_out: totals.worn_out,
      }
    }
  }

  // Few leads are near the limit of luck, so check the limit itself for each pair.
  Comparison { nets, noise } = compare_calendars(plan, percent, scope)
  runs = plain.runs()
  for a in 0..plain.outcomes.size {
    for b in 0..plain.outcomes.size {
      if a != b { expect_limit_of_luck(noise, a, b, runs.limit_of_luck(a, b)) }
    }
  }

  scores = Scores.new(nets, noise)
  expect scores.nets.map(net => net.units) == plain.nets()
  expect scores.leader() == plain.leader() and scores.is_close == plain.is_close()
  scores
}

test "every month matches the plain version, to the cent" (seed: Int, percent: Percent) {
  _ = expect_same_as_plain(any_plan(seed), percent)
}

test "so does each group's, with the luck it has in the whole plan" (seed: Int, percent: Percent) {
  plan = any_plan(seed)
  for group in 0..plan.groups.size { _ = expect_same_as_plain(plan, percent, Scope { group }) }
}

test "so does any mix's, and the luck in its leads" (seed: Int, percent: Percent) {
  plan = any_plan(seed)
  _ = expect_same_as_plain(plan, percent, Scope { mix: any_mix(plan) })
}

// With one seed the small groups' own people differ more than their reruns do, and with the other
// they differ less.
test "so does a plan with a group of every size, which is too large to generate" {
  set_time_limit(120s)
  groups = [3, 40, 1001, 2001, 4001].map(supporters => {
    givers("Donors", supporters, gift: 35, rates: (0.2, 0.1), fatigue: 0.05)
  })

  plan = plan_of(groups, [appeals("Twice", [6, 12]), appeals("December", [12])])
  _ = expect_same_as_plain(Plan { ..plan, seed: each(1, 2) }, 100)
}

test "the plain version agrees at every default fatigue test, on leads of each kind" {
  set_time_limit(480s)
  var ties = 0, close_leads = 0, clear_leads = 0
  for seed in 0..50 {
    for percent in [0, 25, 50, 75, 100, 125, 150, 200, 300, 400, Int.max_value()] {
      scores = expect_same_as_plain(any_plan(seed), percent)
      if scores.leader() is none {
        ties += 1
      } else if scores.is_close {
        close_leads += 1
      } else {
        clear_leads += 1
      }
    }
  }

  expect ties >= 10 and close_leads >= 10 and clear_leads >= 10
}
