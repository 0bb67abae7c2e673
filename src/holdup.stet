// Decides whether the subsystems' holds leave time for each other's budgets.
//
// That's the supply test for EDF, one level up: each turn is a task, and the supply is the whole
// processor. `delays` has each subsystem's longest delay, in the order of `quotas`.
import ./edf
import ./parent { as_task, needed_by }
import ./supply { Count, Quota, Supply, Ticks }
import ./workload { Bottleneck, Task, Workload, longest_delay_beyond }

part proofs/holdup

// An interval that's too short for the turns that are due in it, after a hold in `subsystem`.
pub data Holdup { subsystem: Size, interval: Int, demand: i128 }

// Whether a turn is due within the interval, and a hold in this subsystem, whose own turn isn't,
// leaves too little time.
pub spec fn holds_up(
  quotas: [Quota],
  delays: [Ticks],
  switch_cost: Ticks,
  at: Int,
  interval: Int,
) -> Bool {
  0 <= at < quotas.size == delays.size
    and 0 < interval < quotas[at].period
    and needed_by(quotas, switch_cost, interval) > 0
    and needed_by(quotas, switch_cost, interval) + delays[at] > interval
}

pub spec fn holds_fit(quotas: [Quota], delays: [Ticks], switch_cost: Ticks) -> Bool {
  every at in 0..quotas.size {
    every interval: Count {
      not holds_up(quotas, delays, switch_cost, at, interval.value)
    }
  }
}

// Whether it has the shortest interval that's held up, which is a multiple of a period, and the
// first subsystem with the longest delay that counts there.
pub spec fn is_first_holdup(
  quotas: [Quota],
  delays: [Ticks],
  switch_cost: Ticks,
  found: Holdup,
) -> Bool {
  holds_up(quotas, delays, switch_cost, found.subsystem, found.interval)
    and (any quota in quotas { found.interval % quota.period == 0 })
    and found.demand == needed_by(quotas, switch_cost, found.interval) + delays[found.subsystem]
    and every at, quota in quotas {
      (every shorter in 1..found.interval {
        not holds_up(quotas, delays, switch_cost, at, shorter)
      })
        and (quota.period <= found.interval
          or delays[at] < delays[found.subsystem]
          or (delays[at] == delays[found.subsystem] and at >= found.subsystem))
    }
}

pub fn first_holdup(quotas: [Quota], delays: [Ticks], switch_cost: Ticks) -> Holdup? {
  require delays.size == quotas.size
  proved require parent.all_fit(quotas, switch_cost)
  claim (result is none) == holds_fit(quotas, delays, switch_cost)
  claim if result is some(found) { is_first_holdup(quotas, delays, switch_cost, found) }

  if delays.all(delay => delay == 0) { return none }
  turns = Workload.new(List.filled_by(quotas.size, at => Task {
    ..as_task(quotas[at], switch_cost),
    hold: delays[at] + 1,
  }))

  proof passing_turns_fit(quotas, delays, switch_cost, turns.tasks)
  shortfall = edf.bottleneck(turns, Supply { period: 1, budget: 1 }) catch _ {
    panic("turns that fit are settled by their longest period")
  }

  found = try shortfall
  :ticks(interval, demand) = found.interval else panic("turns that fit keep up in the long run")
  subsystem = turns.tasks.find_where(
    turn => turn.deadline > interval and turn.delay() == found.blocking
  ) else panic("turns that fit only fail when they're blocked")
  holdup = Holdup { subsystem, interval, demand }
  proof shortfall_is_holdup(quotas, delays, switch_cost, turns, found, holdup)
  holdup
}
