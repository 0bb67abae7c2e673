part of subsystem

// How the supply test's answer for one supply settles it for others.

// Whether it has no gaps, or as much budget and no longer gaps, or as large a share at half the
// period or less.
pub spec fn is_as_good(better: Supply, worse: Supply) -> Bool {
  better.gap() == 0
    or (better.budget >= worse.budget and better.gap() <= worse.gap())
    or (2 * better.period <= worse.period
      and worse.budget * better.period <= better.budget * worse.period)
}

pub proof fn better_supply_passes(subsystem: Subsystem, worse: Supply, better: Supply) {
  claim if subsystem.passes(worse.period, worse.budget) and is_as_good(better, worse) {
    subsystem.passes(better.period, better.budget)
  }

  if not is_as_good(better, worse) { return }
  prove every length: Count {
    worst_supply(worse.period, worse.budget, length.value)
      <= worst_supply(better.period, better.budget, length.value)
  } by {
    if better.gap() == 0 or (better.budget >= worse.budget and better.gap() <= worse.gap()) {
      shorter_gaps_supply_more(worse, better, length.value)
    } else {
      half_the_period_supplies_more(worse, better, length.value)
    }
  }
}

pub proof fn empty_budget_fails(subsystem: Subsystem, period: PositiveTicks) {
  claim not subsystem.passes(period, 0)

  tasks = subsystem.workload.tasks
  prove not fixed_priority.meets_deadline(tasks, 0, period, 0)
}

// A supply that passes keeps up with the load, and is ahead of it if it has gaps.
pub proof fn hyperperiod_is_supplied(subsystem: Subsystem, supply: Supply) {
  require subsystem.passes(supply.period, supply.budget)

  spec work = subsystem.workload.work.value()
  spec hyperperiod = subsystem.workload.hyperperiod.value()
  claim if supply.gap() == 0 {
    work <= hyperperiod
  } else {
    work * supply.period < supply.budget * hyperperiod
  }

  if subsystem.policy == :edf {
    edf.hyperperiod_fails(subsystem.workload, supply)
  } else {
    fixed_priority.passing_outpaces_load(subsystem.workload.tasks, hyperperiod, supply)
  }
}
