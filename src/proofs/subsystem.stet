part of subsystem

// How the supply test's answer for one supply settles it for others.

proof fn better_supply_passes(subsystem: Subsystem, worse: Supply, better: Supply) {
  require subsystem.passes(worse.period, worse.budget)
  require every length: edf.Length {
    worst_supply(worse.period, worse.budget, length.ticks)
      <= worst_supply(better.period, better.budget, length.ticks)
  }

  claim subsystem.passes(better.period, better.budget)
}

pub proof fn larger_budget_passes(
  subsystem: Subsystem,
  period: PositiveTicks,
  smaller: Int,
  larger: Int,
) {
  claim if 0 <= smaller <= larger <= period and subsystem.passes(period, smaller) {
    subsystem.passes(period, larger)
  }

  if not (0 <= smaller <= larger <= period and subsystem.passes(period, smaller)) { return }
  prove every length: edf.Length {
    worst_supply(period, smaller, length.ticks) <= worst_supply(period, larger, length.ticks)
  } by {
    larger_supplies_more(period, smaller, larger, length.ticks)
  }

  better_supply_passes(
    subsystem,
    Supply { period, budget: smaller },
    Supply { period, budget: larger },
  )
}

pub proof fn empty_budget_fails(subsystem: Subsystem, period: PositiveTicks) {
  claim not subsystem.passes(period, 0)

  tasks = subsystem.workload.tasks
  edf.falls_behind(subsystem.workload, period, 0)
  prove not fixed_priority.meets_deadline(tasks, 0, period, 0)
}
