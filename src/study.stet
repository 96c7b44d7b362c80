// Varies the fatigue assumption, to see whether the winner depends on it.
import ./plan { Percent, as_assumed }
import ./scores { Scores, beats_all }

pub data Trial { percent: Percent, scores: Scores }

// The winner leads in `held`, and no longer does in `lost`.
pub data TippingPoint { held: Trial, lost: Trial }

pub type Study {
  pub readonly trials: List<Trial>,  // from the lowest fatigue to the highest
  pub readonly dependable: Int?,
  pub readonly if_lower: TippingPoint? = none,
  pub readonly if_higher: TippingPoint? = none,
}
  // A calendar is called dependable only if it leads in every trial, by more than luck.
  claim if @dependable is some(calendar) {
    every trial in @trials {
      beats_all(trial.scores.nets, calendar) and not trial.scores.is_close
    }
  }

  // The search for a tipping point makes further trials, so finding one rules that out as well.
  claim if @dependable is not none { @if_lower is none and @if_higher is none }

// Tries the assumed fatigue and each of `percents`. `run` scores the calendars under one of them.
pub fn Study.new(percents: [Percent], run: pure fn(Percent) -> Scores) -> Study {
  // No assumption is skipped, and each trial is run under its own.
  claim result.trials.any(trial => trial.percent == as_assumed)
  claim every percent in percents { result.trials.any(trial => trial.percent == percent) }
  claim every trial in result.trials { trial.scores == run(trial.percent) }

  var tested = Set.of(percents)
  tested.add(as_assumed)
  trials = tested.keys().sorted().map(percent => Trial { percent, scores: run(percent) })
  if constant_leader(trials) is some(calendar) {
    is_close = trials.any(trial => trial.scores.is_close)
    return Study { trials, dependable: if is_close { none } else { calendar } }
  }

  downward = trials.filter(trial => trial.percent <= as_assumed).reversed()
  upward = trials.filter(trial => trial.percent >= as_assumed)
  Study {
    trials,
    dependable: none,
    if_lower: tipping_point(downward, run),
    if_higher: tipping_point(upward, run),
  }
}

pub fn Study.assumed(self) -> read Trial {
  @trials.first_where(trial => trial.percent == as_assumed) else panic("it's always tried")
}

// Returns the calendar that leads in every trial, however narrowly.
pub fn constant_leader(trials: [Trial]) -> Int? {
  claim if result is some(calendar) {
    every trial in trials { beats_all(trial.scores.nets, calendar) }
  }

  // One that does lead in them all isn't passed over.
  claim every calendar: Int {
    if trials.size > 0 and every trial in trials { beats_all(trial.scores.nets, calendar) } {
      result == calendar
    }
  }

  first = try trials.first()
  calendar = try first.scores.leader()
  if trials.all(trial => trial.scores.leader() == calendar) { calendar } else { none }
}

// `trials` start at the assumed fatigue and move away from it. Finds the first that the winner
// doesn't lead, and then halves the gap before that one until it's down to one percent.
fn tipping_point(trials: [Trial], run: pure fn(Percent) -> Scores) -> TippingPoint? {
  claim if result is some(point) {
    trials[0].scores.leader() is some(winner)
      and beats_all(point.held.scores.nets, winner)
      and not beats_all(point.lost.scores.nets, winner)
      and (point.held.percent - point.lost.percent).abs() <= 1
  }

  winner = try trials[0].scores.leader()
  first_lost = try trials.find_where(trial => trial.scores.leader() != winner)
  var held = trials[first_lost - 1], lost = trials[first_lost]
  while (lost.percent - held.percent).abs() > 1 {
    percent = held.percent + (lost.percent - held.percent) / 2
    trial = Trial { percent, scores: run(percent) }
    if trial.scores.leader() == winner { held = trial } else { lost = trial }
  }

  TippingPoint { held, lost }
}
