// Defines the figures that a simulation has to give, so that claims can compare those of the whole
// plan with those of its groups. The program runs none of this.
import ./contact_log { month_count }
import ./life { Figure, share }
import ./lineup { own_calendar, schedule_of }
import ./outcome { Outcome, net_cents }
import ./plan { Group, Percent, Plan, as_assumed }
import ./simulation { covers, group_of }
import ./supporter { Supporter }

pub spec fn headcount(groups: [Group]) -> Int { groups.sum(group => group.supporters) }

// The number of a group's first supporter, or the one after the last group's last.
pub spec fn first_id(plan: Plan, group: Int) -> Int {
  if 0 <= group <= plan.groups.size { headcount(plan.groups[..group]) } else { 0 }
}

// The result is optional because a proof takes it as none after a panic.
pub fn person(plan: Plan, id: Int, percent: Percent) -> (Supporter, Int)? {
  claim every at in 0..plan.groups.size {
    if first_id(plan, at) <= id < first_id(plan, at + 1) {
      result is some((_, found)) and found == at
    }
  }

  group = group_of(plan, id)
  (Supporter.new(plan, plan.groups[group], id, percent), group)
}

// One month's figure, under one calendar and one fatigue assumption.
pub spec data Tally {
  plan: Plan,
  percent: Percent,
  mix: List<Int>?,
  calendar: Int,
  month: Int,
  figure: Figure,
}

// What the supporter with this number adds to it.
pub spec fn Tally.share_of(self, id: Int) -> Int {
  if not 0 <= id <= Int.max_value() { return 0 }
  (start, group) = person(@plan, id, @percent) else return 0
  sent =
    @plan.calendars.get(own_calendar(@plan.calendars.size, @mix, @calendar, group)) else return 0
  schedule = schedule_of(sent) else return 0
  share(start, schedule, @month, @figure)
}

// Its total over the supporters from `first` up to `end`.
pub spec fn Tally.over(self, first: Int, end: Int) -> Int {
  range_list(first, end).sum(id => @share_of(id))
}

pub spec fn Tally.of_group(self, group: Int) -> Int {
  @over(first_id(@plan, group), first_id(@plan, group + 1))
}

// The first `count` groups' own figures add up to their total. With them all, that's the whole
// plan's.
pub proof fn groups_add_up(tally: Tally, count: Int) {
  require 0 <= count <= tally.plan.groups.size
  claim tally.over(0, first_id(tally.plan, count))
    == range_list(0, count).sum(group => tally.of_group(group))
  decreases count

  if count > 0 { groups_add_up(tally, count - 1) }
}

// Under a mix, a group has the very figures that it has under its chosen calendar without one. Nor
// does a mix change its figures under any other calendar.
pub proof fn group_keeps_its_figures(tally: Tally, group: Int) {
  require 0 <= group < tally.plan.groups.size

  spec calendar = own_calendar(tally.plan.calendars.size, tally.mix, tally.calendar, group)
  spec unmixed = Tally { ..tally, mix: none, calendar }
  claim tally.of_group(group) == unmixed.of_group(group)

  // That's because each of its people is sent the same calendar either way.
  prove every id in first_id(tally.plan, group)..first_id(tally.plan, group + 1) {
    tally.share_of(id) == unmixed.share_of(id)
  }
}

// A figure's total over all ten years, with fatigue as assumed.
spec fn ten_years(
  plan: Plan,
  mix: List<Int>?,
  calendar: Int,
  figure: Figure,
  first: Int,
  end: Int,
) -> Int {
  range_list(0, month_count).sum(
    month => Tally { plan, percent: as_assumed, mix, calendar, month, figure }.over(first, end)
  )
}

// The cents that a calendar nets from the supporters from `first` up to `end`.
pub spec fn net_over(plan: Plan, mix: List<Int>?, calendar: Int, first: Int, end: Int) -> Int {
  ten_years(plan, mix, calendar, :raised, first, end)
    - ten_years(plan, mix, calendar, :spent, first, end)
}

pub spec fn group_net(plan: Plan, calendar: Int, group: Int) -> Int {
  net_over(plan, none, calendar, first_id(plan, group), first_id(plan, group + 1))
}

pub proof fn net_is_tallied(
  outcome: Outcome,
  plan: Plan,
  mix: List<Int>?,
  calendar: Int,
  first: Int,
  end: Int,
) {
  require covers(outcome, plan, as_assumed, mix, calendar, first, end)
  claim net_cents(outcome.months) == net_over(plan, mix, calendar, first, end)
}

// What a calendar nets from the first `count` groups is what each nets alone under what it's sent.
pub proof fn nets_add_up(plan: Plan, mix: List<Int>?, calendar: Int, count: Int) {
  require 0 <= count <= plan.groups.size
  claim net_over(plan, mix, calendar, 0, first_id(plan, count))
    == range_list(0, count).sum(group => {
      group_net(plan, own_calendar(plan.calendars.size, mix, calendar, group), group)
    })

  decreases count

  if count == 0 { return }
  nets_add_up(plan, mix, calendar, count - 1)
  one_more_group(plan, mix, calendar, :raised, count - 1)
  one_more_group(plan, mix, calendar, :spent, count - 1)
}

proof fn one_more_group(plan: Plan, mix: List<Int>?, calendar: Int, figure: Figure, group: Int) {
  require 0 <= group < plan.groups.size

  spec first = first_id(plan, group)
  spec end = first_id(plan, group + 1)
  spec sent = own_calendar(plan.calendars.size, mix, calendar, group)
  claim ten_years(plan, mix, calendar, figure, 0, end)
    == ten_years(plan, mix, calendar, figure, 0, first)
      + ten_years(plan, none, sent, figure, first, end)

  prove every month in 0..month_count {
    tally = Tally { plan, percent: as_assumed, mix, calendar, month, figure }
    tally.over(0, end)
      == tally.over(0, first) + Tally { ..tally, mix: none, calendar: sent }.over(first, end)
  } by {
    group_keeps_its_figures(
      Tally { plan, percent: as_assumed, mix, calendar, month, figure },
      group,
    )
  }
}
