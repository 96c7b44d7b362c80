// Varies the fatigue assumption, to see whether the winner depends on it.
import ./plan { Percent, as_assumed }
import ./scores { Scores, beats_all }

pub data Trial { percent: Percent, scores: Scores }

pub type Study {
  pub readonly trials: List<Trial>,  // from the lowest fatigue to the highest
  pub readonly dependable: Int?,
}
  // A calendar is called dependable only if it leads in every trial.
  claim if @dependable is some(calendar) {
    every trial in @trials { beats_all(trial.scores.nets, calendar) }
  }

// Tries the assumed fatigue and each of `percents`. `run` scores the calendars under one of them.
pub fn Study.new(percents: [Percent], run: pure fn(Percent) -> Scores) -> Study {
  // No assumption is skipped.
  claim result.trials.any(trial => trial.percent == as_assumed)
  claim every percent in percents { result.trials.any(trial => trial.percent == percent) }

  var tested = Set.of(percents)
  tested.add(as_assumed)
  trials = tested.keys().sorted().map(percent => Trial { percent, scores: run(percent) })
  Study { dependable: dependable_calendar(trials), trials }
}

pub fn Study.assumed(self) -> read Trial {
  @trials.first_where(trial => trial.percent == as_assumed) else panic("it's always tried")
}

fn dependable_calendar(trials: [Trial]) -> Int? {
  claim if result is some(calendar) {
    every trial in trials { beats_all(trial.scores.nets, calendar) }
  }

  // One that does lead in them all isn't passed over.
  claim every calendar: Int {
    if trials.size > 0 and every trial in trials { beats_all(trial.scores.nets, calendar) } {
      result == calendar
    }
  }

  first = try trials.first()
  calendar = try first.scores.leader()
  if trials.all(trial => trial.scores.leader() == calendar) { calendar } else { none }
}
