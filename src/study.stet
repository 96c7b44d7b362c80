// Varies the fatigue assumption, to see whether the winner depends on it.
import ./comparison { compare_calendars }
import ./plan { Percent, Plan, as_assumed }
import ./scope { Scope, whole_plan }
import ./scores { Scores, beats_all }

pub data Trial { percent: Percent, scores: Scores }

// Which way the fatigue assumption is wrong.
pub type Side = lower | higher

// How far `percent` is from the assumed fatigue, toward this side. It's negative on the other.
pub fn Side.distance(self, percent: Percent) -> Int {
  claim result.abs() == (percent - as_assumed).abs()
  claim (result > 0) == if self == :higher { percent > as_assumed } else { percent < as_assumed }

  if self == :lower { as_assumed - percent } else { percent - as_assumed }
}

// The winner leads in `held`, and no longer does in `lost`.
pub data TippingPoint { held: Trial, lost: Trial }

pub type Study {
  pub readonly trials: List<Trial>,  // from the lowest fatigue to the highest
  has_fatigue: Bool,                 // whether the trials had any fatigue to vary
  pub readonly dependable: Int?,
  pub readonly if_lower: TippingPoint? = none,
  pub readonly if_higher: TippingPoint? = none,
}
  claim @trials.any(trial => trial.percent == as_assumed)
  claim every at in 1..@trials.size { @trials[at - 1].percent < @trials[at].percent }

  // A calendar is called dependable only if the trials vary some fatigue, and it leads in them all
  // by more than luck.
  claim if @dependable is some(calendar) {
    @has_fatigue and every trial in @trials {
      beats_all(trial.scores.nets, calendar) and not trial.scores.is_close
    }
  }

  // One that does is always called dependable.
  claim every calendar: Int {
    if @has_fatigue and every trial in @trials {
      beats_all(trial.scores.nets, calendar) and not trial.scores.is_close
    } {
      @dependable == calendar
    }
  }

  // A tipping point's two trials are one percent apart, on its own side of the assumed fatigue.
  claim if @if_lower is some(point) { point.lost.percent + 1 == point.held.percent <= as_assumed }
  claim if @if_higher is some(point) { point.lost.percent - 1 == point.held.percent >= as_assumed }
  claim is_verdict_on(:lower, @trials, @if_lower) and is_verdict_on(:higher, @trials, @if_higher)

  // The search for a tipping point makes further trials, so finding one rules that out as well.
  claim if @dependable is not none { @if_lower is none and @if_higher is none }

// Whether `point` is where the winner first loses its lead on this side, or none if it never does.
pub spec fn is_verdict_on(side: Side, trials: [Trial], point: TippingPoint?) -> Bool {
  every assumed in trials {
    if assumed.percent == as_assumed {
      match (assumed.scores.leader(), point) {
        (none, _) => point is none
        (some(winner), none) => every trial in trials {
          if side.distance(trial.percent) >= 0 { beats_all(trial.scores.nets, winner) }
        }
        (some(winner), some(found)) => is_tipping_point(found, side, trials, winner)
      }
    }
  }
}

// The point has to come before the nearest test that the winner doesn't lead.
spec fn is_tipping_point(point: TippingPoint, side: Side, trials: [Trial], winner: Int) -> Bool {
  held = side.distance(point.held.percent)
  held >= 0
    and side.distance(point.lost.percent) == held + 1
    and beats_all(point.held.scores.nets, winner)
    and not beats_all(point.lost.scores.nets, winner)
    and every trial in trials {
      if 0 <= side.distance(trial.percent) <= held { beats_all(trial.scores.nets, winner) }
    }
    and any trial in trials {
      side.distance(trial.percent) > held and not beats_all(trial.scores.nets, winner)
    }
}

pub fn study_plan(plan: Plan, scope: Scope = whole_plan) -> Study {
  // Each of the plan's tests is tried, by simulating the plan under that very fatigue.
  claim every percent in plan.fatigue_tests { result.trials.any(trial => trial.percent == percent) }
  claim every trial in result.trials { trial.scores == scores_under(plan, trial.percent, scope) }
  claim every side: Side {
    if result.tipping_point(side) is some(point) {
      point.held.scores == scores_under(plan, point.held.percent, scope)
        and point.lost.scores == scores_under(plan, point.lost.percent, scope)
    }
  }

  // No calendar is judged by a test that the plan didn't ask for.
  claim every trial in result.trials {
    trial.percent == as_assumed or plan.fatigue_tests.has(trial.percent)
  }

  // No other calendar nets as much as a dependable one, under any of the plan's assumptions.
  claim if result.dependable is some(calendar) {
    beats_all(scores_under(plan, as_assumed, scope).nets, calendar)
      and every percent in plan.fatigue_tests {
        beats_all(scores_under(plan, percent, scope).nets, calendar)
      }
  }

  // Multiples of 0 are all the same, so they can't show that a calendar is dependable.
  claim if result.dependable is not none {
    any group in scope.groups(plan) { group.fatigue > 0.0 }
  }

  // One group's fatigue is enough, though.
  claim result.has_fatigue == any group in scope.groups(plan) { group.fatigue > 0.0 }

  has_fatigue = scope.has_fatigue(plan)
  Study.new(plan.fatigue_tests, has_fatigue, percent => scores_under(plan, percent, scope))
}

pub fn scores_under(plan: Plan, percent: Percent, scope: Scope = whole_plan) -> Scores {
  // The claims above call this too, so they wouldn't notice a slip in it.
  spec compared = compare_calendars(plan, percent, scope)
  claim result == Scores.new(compared.nets, compared.noise)

  comparison = compare_calendars(plan, percent, scope)
  Scores.new(comparison.nets, comparison.noise)
}

// Tries the assumed fatigue and each of `percents`. `run` scores the calendars under one of them.
pub fn Study.new(percents: [Percent], has_fatigue: Bool, run: pure fn(Percent) -> Scores) -> Study {
  claim result.has_fatigue == has_fatigue

  // No assumption is skipped, and each trial is run under its own.
  claim every percent in percents { result.trials.any(trial => trial.percent == percent) }
  claim every trial in result.trials { trial.scores == run(trial.percent) }
  claim every trial in result.trials { trial.percent == as_assumed or percents.has(trial.percent) }
  claim every side: Side {
    if result.tipping_point(side) is some(point) {
      point.held.scores == run(point.held.percent) and point.lost.scores == run(point.lost.percent)
    }
  }

  var tested = Set.of(percents)
  tested.add(as_assumed)
  trials = tested.keys().sorted().map(percent => Trial { percent, scores: run(percent) })
  if constant_leader(trials) is some(calendar) {
    is_dependable = has_fatigue and not trials.any(trial => trial.scores.is_close)
    return Study { trials, has_fatigue, dependable: if is_dependable { calendar } else { none } }
  }

  Study {
    trials,
    has_fatigue,
    dependable: none,
    if_lower: find_tipping_point(trials, :lower, run),
    if_higher: find_tipping_point(trials, :higher, run),
  }
}

pub fn Study.assumed(self) -> read Trial {
  claim result.percent == as_assumed and @trials.has(result)

  @trials.first_where(trial => trial.percent == as_assumed) else panic("it's always tried")
}

pub fn Study.tipping_point(self, side: Side) -> TippingPoint? {
  claim is_verdict_on(side, @trials, result)

  if side == :lower { @if_lower } else { @if_higher }
}

// Returns the calendar that leads in every trial, however narrowly.
pub fn constant_leader(trials: [Trial]) -> Int? {
  claim if result is some(calendar) {
    every trial in trials { beats_all(trial.scores.nets, calendar) }
  }

  // One that does lead in them all isn't passed over.
  claim every calendar: Int {
    if trials.size > 0 and every trial in trials { beats_all(trial.scores.nets, calendar) } {
      result == calendar
    }
  }

  first = try trials.first()
  calendar = try first.scores.leader()
  if trials.all(trial => trial.scores.leader() == calendar) { calendar } else { none }
}

// Finds the nearest trial on one side that the winner doesn't lead, and then halves the gap before
// that one until it's down to one percent.
fn find_tipping_point(
  trials: [Trial],
  side: Side,
  run: pure fn(Percent) -> Scores,
) -> TippingPoint? {
  proved require every trial in trials { trial.scores == run(trial.percent) }
  claim is_verdict_on(side, trials, result)
  claim if result is some(point) {
    point.held.scores == run(point.held.percent) and point.lost.scores == run(point.lost.percent)
  }

  assumed = try trials.first_where(trial => trial.percent == as_assumed)
  winner = try assumed.scores.leader()
  on_side = trials.filter(trial => side.distance(trial.percent) >= 0)
  losses = on_side.filter(trial => trial.scores.leader() != winner)
  nearest_loss = try losses.min_by(trial => side.distance(trial.percent))
  prove trials.has(nearest_loss) and not beats_all(nearest_loss.scores.nets, winner)
  leads =
    on_side.filter(trial => side.distance(trial.percent) < side.distance(nearest_loss.percent))
  last_lead = leads.max_by(trial => side.distance(trial.percent)) else panic("it leads as assumed")

  var held = last_lead, lost = nearest_loss
  while (lost.percent - held.percent).abs() > 1 {
    invariant 0
      <= side.distance(held.percent)
      < side.distance(lost.percent)
      <= side.distance(nearest_loss.percent)
    invariant held.scores == run(held.percent) and lost.scores == run(lost.percent)
    invariant held.scores.leader() == winner and lost.scores.leader() != winner

    percent = held.percent + (lost.percent - held.percent) / 2
    trial = Trial { percent, scores: run(percent) }
    if trial.scores.leader() == winner { held = trial } else { lost = trial }
  }

  prove any trial in trials {
    side.distance(trial.percent) > side.distance(held.percent)
      and not beats_all(trial.scores.nets, winner)
  }

  TippingPoint { held, lost }
}
