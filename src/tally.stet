// Defines the figures that a simulation has to give, so that claims can compare those of the whole
// plan with those of its groups. The program runs none of this.
import ./life { Figure, share }
import ./lineup { own_calendar, schedule_of }
import ./plan { Group, Percent, Plan }
import ./simulation { group_of }
import ./supporter { Supporter }

pub spec fn headcount(groups: [Group]) -> Int { groups.sum(group => group.supporters) }

// The number of a group's first supporter, or the one after the last group's last.
pub spec fn first_id(plan: Plan, group: Int) -> Int {
  if 0 <= group <= plan.groups.size { headcount(plan.groups[..group]) } else { 0 }
}

// The result is optional because a proof takes it as none after a panic.
pub fn person(plan: Plan, id: Int, percent: Percent) -> (Supporter, Int)? {
  claim every at in 0..plan.groups.size {
    if first_id(plan, at) <= id < first_id(plan, at + 1) {
      result is some((_, found)) and found == at
    }
  }

  group = group_of(plan, id)
  (Supporter.new(plan, plan.groups[group], id, percent), group)
}

// One month's figure, under one calendar and one fatigue assumption.
pub spec data Tally {
  plan: Plan,
  percent: Percent,
  mix: List<Int>?,
  calendar: Int,
  month: Int,
  figure: Figure,
}

// What the supporter with this number adds to it.
pub spec fn Tally.share_of(self, id: Int) -> Int {
  if not 0 <= id <= Int.max_value() { return 0 }
  (start, group) = person(@plan, id, @percent) else return 0
  sent =
    @plan.calendars.get(own_calendar(@plan.calendars.size, @mix, @calendar, group)) else return 0
  schedule = schedule_of(sent) else return 0
  share(start, schedule, @month, @figure)
}

// Its total over the supporters from `first` up to `end`.
pub spec fn Tally.over(self, first: Int, end: Int) -> Int {
  range_list(first, end).sum(id => @share_of(id))
}

pub spec fn Tally.of_group(self, group: Int) -> Int {
  @over(first_id(@plan, group), first_id(@plan, group + 1))
}

// The first `count` groups' own figures add up to their total. With them all, that's the whole
// plan's.
pub proof fn groups_add_up(tally: Tally, count: Int) {
  require 0 <= count <= tally.plan.groups.size
  claim tally.over(0, first_id(tally.plan, count))
    == range_list(0, count).sum(group => tally.of_group(group))
  decreases count

  if count > 0 { groups_add_up(tally, count - 1) }
}

// Under a mix, a group has the very figures that it has under its chosen calendar without one. Nor
// does a mix change its figures under any other calendar.
pub proof fn group_keeps_its_figures(tally: Tally, group: Int) {
  require 0 <= group < tally.plan.groups.size

  spec calendar = own_calendar(tally.plan.calendars.size, tally.mix, tally.calendar, group)
  spec unmixed = Tally { ..tally, mix: none, calendar }
  claim tally.of_group(group) == unmixed.of_group(group)

  prove every id in first_id(tally.plan, group)..first_id(tally.plan, group + 1) {
    tally.share_of(id) == unmixed.share_of(id)
  }
}
