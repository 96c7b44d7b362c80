// The calendars that are compared: the plan's own, and then any mix of them.
import ./plan { Plan }
import ./schedule { Schedule }

pub type Lineup {
  pub readonly schedules: List<Schedule>,  // one for each of the plan's calendars
  pub readonly mix: List<Int>?,            // which of those the mix sends to each group
}

pub fn Lineup.new(plan: Plan, mix: List<Int>?) -> Lineup {
  Lineup { schedules: plan.calendars.map(calendar => Schedule.new(calendar)), mix }
}

pub fn Lineup.size(self) -> Size {
  @schedules.size + if @mix is none { 0 } else { 1 }
}

// What one of the calendars sends to one of the plan's groups.
pub fn Lineup.schedule(self, calendar: Int, group: Int) -> read Schedule {
  if calendar == @schedules.size and @mix is some(chosen) { return @schedules[chosen[group]] }
  @schedules[calendar]
}
