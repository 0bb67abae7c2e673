part of holdup

// An interval is held up exactly if the turns fail the supply test there.

spec fn are_turns(quotas: [Quota], delays: [Ticks], switch_cost: Ticks, turns: [Task]) -> Bool {
  turns.size == quotas.size == delays.size and every at, turn in turns {
    turn.period == quotas[at].period
      and turn.deadline == turn.period
      and turn.cost == quotas[at].budget + 2 * switch_cost
      and turn.delay() == delays[at]
  }
}

proof fn turns_are_due(
  quotas: [Quota],
  delays: [Ticks],
  switch_cost: Ticks,
  turns: [Task],
  interval: Int,
) {
  require are_turns(quotas, delays, switch_cost, turns)
  claim edf.due(turns, interval) == needed_by(quotas, switch_cost, interval)
}

proof fn covered_is_not_held_up(
  quotas: [Quota],
  delays: [Ticks],
  switch_cost: Ticks,
  turns: [Task],
  at: Int,
  interval: Int,
) {
  require are_turns(quotas, delays, switch_cost, turns), edf.is_covered(turns, 1, 1, interval)
  claim not holds_up(quotas, delays, switch_cost, at, interval)

  if not holds_up(quotas, delays, switch_cost, at, interval) { return }
}

proof fn passing_turns_fit(quotas: [Quota], delays: [Ticks], switch_cost: Ticks, turns: [Task]) {
  require are_turns(quotas, delays, switch_cost, turns)
  claim if edf.passes(turns, 1, 1) { holds_fit(quotas, delays, switch_cost) }
}

proof fn shortfall_is_holdup(
  quotas: [Quota],
  delays: [Ticks],
  switch_cost: Ticks,
  turns: Workload,
  shortfall: Bottleneck,
  found: Holdup,
) {
  require are_turns(quotas, delays, switch_cost, turns.tasks)
  require edf.fails_at(turns, Supply { period: 1, budget: 1 }, shortfall)
  require shortfall.interval == :ticks(found.interval, found.demand)
  require turns.tasks.find_where(
    turn => turn.deadline > found.interval and turn.delay() == shortfall.blocking
  ) == found.subsystem
  claim is_first_holdup(quotas, delays, switch_cost, found)
  claim not holds_fit(quotas, delays, switch_cost)

  interval = Count { value: found.interval }
  turns_are_due(quotas, delays, switch_cost, turns.tasks, interval.value)
  prove holds_up(quotas, delays, switch_cost, found.subsystem, interval.value)
  prove any turn in turns.tasks { found.interval % turn.period == 0 }
  prove every at in 0..quotas.size {
    every shorter in 1..found.interval { not holds_up(quotas, delays, switch_cost, at, shorter) }
  } by {
    covered_is_not_held_up(quotas, delays, switch_cost, turns.tasks, at, shorter)
  }
}
