// The calendars that are compared: the plan's own, and then any mix of them.
import ./plan { Plan }
import ./schedule { Schedule }

pub type Lineup {
  pub readonly schedules: List<Schedule>,  // one for each of the plan's calendars
  pub readonly mix: List<Int>?,            // which of those the mix sends to each group
}

pub fn Lineup.new(plan: Plan, mix: List<Int>?) -> Lineup {
  claim result.mix == mix and result.schedules.size == plan.calendars.size
  claim every at, calendar in plan.calendars { result.schedules[at] == Schedule.new(calendar) }

  Lineup { schedules: plan.calendars.map(calendar => Schedule.new(calendar)), mix }
}

pub fn Lineup.size(self) -> Size {
  @schedules.size + if @mix is none { 0 } else { 1 }
}

// What `schedule` gives, for claims. It's none if there's no such calendar.
pub spec fn Lineup.sent(self, calendar: Int, group: Int) -> Schedule? {
  if calendar != @schedules.size { return @schedules.get(calendar) }
  chosen = try @mix
  @schedules.get(try chosen.get(group))
}

// What one of the calendars sends to one of the plan's groups.
pub fn Lineup.schedule(self, calendar: Int, group: Int) -> read Schedule {
  claim @sent(calendar, group) == result

  if calendar == @schedules.size and @mix is some(chosen) { return @schedules[chosen[group]] }
  @schedules[calendar]
}
