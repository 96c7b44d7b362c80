// Proves that a mix nets the most. The program runs none of this.
part of mix

// With fatigue as assumed, a mix that's tested nets more than every single calendar.
pub proof fn mix_nets_the_most(plan: Plan, mix: Mix, simulation: Simulation, rival: Int) {
  spec last = plan.calendars.size

  require identical(mix, choose_mix(plan)), mix.to_test() is not none, 0 <= rival < last
  require identical(simulation, simulate_plan(plan, as_assumed, Scope { mix: mix.chosen }))

  claim net_cents(simulation.outcomes[last].months) > net_cents(simulation.outcomes[rival].months)

  end = first_id(plan, plan.groups.size)
  net_is_tallied(simulation.outcomes[last], plan, mix.chosen, last, 0, end)
  net_is_tallied(simulation.outcomes[rival], plan, mix.chosen, rival, 0, end)
  mix_beats(plan, mix, rival)
}

proof fn mix_beats(plan: Plan, mix: Mix, rival: Int) {
  spec count = plan.groups.size
  spec last = plan.calendars.size

  require mix.groups.size == count, 0 <= rival < last, is_best_start(mix.groups, last, mix.start)
  require every calendar in mix.chosen { 0 <= calendar < last }
  require any calendar in mix.chosen { calendar != mix.start }
  require every at, group in mix.groups {
    every calendar in 0..last { group.cents(calendar) == group_net(plan, calendar, at) }
  }

  claim net_over(plan, mix.chosen, last, 0, first_id(plan, count))
    > net_over(plan, mix.chosen, rival, 0, first_id(plan, count))

  // Each side is the sum of what the groups net alone, and those that switch all gain.
  nets_add_up(plan, mix.chosen, last, count)
  nets_add_up(plan, mix.chosen, rival, count)
  sum_same(
    range_list(0, count),
    at => group_net(plan, own_calendar(last, mix.chosen, rival, at), at),
    at => mix.groups[at].cents(rival),
  )
  sum_same(
    range_list(0, count),
    at => group_net(plan, own_calendar(last, mix.chosen, last, at), at),
    at => mix.groups[at].cents(mix.chosen[at]),
  )
  prove range_list(0, count).sum(at => mix.groups[at].cents(rival)) == total_net(mix.groups, rival)
  switching_gains(mix)
}

proof fn switching_gains(mix: Mix) {
  require any calendar in mix.chosen { calendar != mix.start }
  claim range_list(0, mix.groups.size).sum(at => mix.groups[at].cents(mix.chosen[at]))
    > total_net(mix.groups, mix.start)
}
