// The calendars that are compared: the plan's own, and then any mix of them.
import ./plan { Calendar, Plan }
import ./schedule { Schedule }

pub const mix_name = "Best mix"

pub type Lineup {
  schedules: List<Schedule>,     // one for each of the plan's calendars
  pub readonly mix: List<Int>?,  // which of those the mix sends to each group
}

pub fn Lineup.new(plan: Plan, mix: List<Int>?) -> Lineup {
  claim result.is_for(plan) and result.mix == mix

  Lineup { schedules: plan.calendars.map(calendar => Schedule.new(calendar)), mix }
}

pub fn Lineup.size(self) -> Size {
  @schedules.size + if @mix is none { 0 } else { 1 }
}

// The mix comes last. Other code asks this, and doesn't count on its place.
pub fn Lineup.is_mix(self, calendar: Int) -> Bool {
  @mix is not none and calendar == @schedules.size
}

pub fn Lineup.names(self, plan: Plan) -> List<Text> {
  List.filled_by(@size(), at => if @is_mix(at) { mix_name } else { plan.calendars[at].name })
}

// What one of the calendars sends to one of the plan's groups.
pub fn Lineup.schedule(self, calendar: Int, group: Int) -> read Schedule {
  claim @sent(calendar, group) == result

  if @is_mix(calendar) and @mix is some(chosen) { return @schedules[chosen[group]] }
  @schedules[calendar]
}

pub spec fn Lineup.sent(self, calendar: Int, group: Int) -> Schedule? {
  @schedules.get(own_calendar(@schedules.size, @mix, calendar, group))
}

// Which of the plan's own `count` calendars a group gets. The mix comes next, and gives its choice.
pub spec fn own_calendar(count: Int, mix: List<Int>?, calendar: Int, group: Int) -> Int {
  if calendar == count and mix is some(chosen) { chosen.get(group) else -1 } else { calendar }
}

pub spec fn Lineup.is_for(self, plan: Plan) -> Bool {
  @schedules.size == plan.calendars.size
    and every at, calendar in plan.calendars { schedule_of(calendar) == @schedules[at] }
}

// Only claims call this. The result is optional because a proof takes it as none after a panic.
pub fn schedule_of(calendar: Calendar) -> Schedule? { Schedule.new(calendar) }
