// Which calendar leads under one fatigue assumption.
import ./noise { Noise }
import ./plan { Money }

// Calendars are known by their place in the plan.
pub data Scores {
  nets: List<Money>,
  is_close: Bool = false,  // whether luck could explain the leader's margin over some rival
}

pub fn Scores.new(take nets: List<Money>, noise: Noise) -> Scores {
  claim result.nets == old nets

  // A lead is close just when luck could explain it against some rival.
  claim result.is_close
    == (result.leader() is some(leader) and any rival in 0..result.nets.size {
      rival != leader
        and noise.could_explain(leader, rival, result.nets[leader] - result.nets[rival])
    })

  var scores = Scores { nets }
  if scores.leader() is some(leader) {
    for rival, net in scores.nets {
      if rival != leader and noise.could_explain(leader, rival, scores.nets[leader] - net) {
        scores.is_close = true
      }
    }
  }

  scores
}

pub spec fn beats_all(nets: [Money], calendar: Int) -> Bool {
  0 <= calendar < nets.size
    and every rival in 0..nets.size { rival == calendar or nets[rival] < nets[calendar] }
}

// Returns the calendar with the highest net income, or none if the top place is shared.
pub fn Scores.leader(self) -> Int? {
  claim if result is some(calendar) { beats_all(@nets, calendar) }
  claim every calendar in 0..@nets.size {
    if beats_all(@nets, calendar) { result == calendar }
  }

  best = try @nets.find_max_by(net => net)
  for rival, net in @nets {
    if rival != best and net >= @nets[best] { return none }
  }

  best
}

// Returns how far the best net income is above the next.
pub fn Scores.lead(self) -> Money {
  require @nets.size >= 2
  claim if @leader() is some(leader) {
    every rival, net in @nets {
      rival == leader or net.units + result.units <= @nets[leader].units
    }
      and any rival, net in @nets {
        rival != leader and net.units + result.units == @nets[leader].units
      }
  }

  ranked = @nets.sorted()
  ranked[ranked.size - 1] - ranked[ranked.size - 2]
}

expect Scores { nets: [3, 7, 5.50] }.lead() == 1.50
expect Scores { nets: [3, 7, 5] }.leader() == 1
expect Scores { nets: [-3, -7] }.leader() == 0
expect Scores { nets: [7, 3, 7] }.leader() is none
expect Scores { nets: [3, 3, 3.01] }.leader() == 2
expect Scores { nets: [] }.leader() is none
