part of edf

// Whether the intervals above `after` and up to `end` pass.
spec fn covers(tasks: [Task], supply: Supply, after: Int, end: Int) -> Bool {
  every interval in after + 1..=end { is_covered(tasks, supply.period, supply.budget, interval) }
}

// Whether `found` fails, and any longer one that does, up to `end`, has no more demand.
spec fn is_last_shortfall(tasks: [Task], supply: Supply, found: Int, end: Int) -> Bool {
  not is_covered(tasks, supply.period, supply.budget, found) and every interval in found + 1..=end {
    is_covered(tasks, supply.period, supply.budget, interval)
      or needed(tasks, interval) <= needed(tasks, found)
  }
}

spec fn has_no_deadline(tasks: [Task], after: Int, end: Int) -> Bool {
  every task in tasks {
    end - (end + task.period - task.deadline) % task.period <= after
  }
}

proof fn longer_needs_more(tasks: [Task], shorter: Int, longer: Int) {
  require 0 <= shorter <= longer
  claim 0 <= due(tasks, shorter) <= due(tasks, longer)
  claim due(tasks, shorter) + longest_delay_beyond(tasks, shorter)
    <= due(tasks, longer) + longest_delay_beyond(tasks, longer)

  task = tasks.last() else return
  longer_needs_more(tasks[..tasks.size - 1], shorter, longer)
  jobs = (shorter + task.period - task.deadline) / task.period
  more_jobs = (longer + task.period - task.deadline) / task.period
  mul_monotonic(jobs, more_jobs, task.cost)
}

// Walking a window.

proof fn vouches_for(tasks: [Task], supply: Supply, first: Int, last: Int) {
  require first >= 1
  require needed(tasks, last) <= max(worst_supply(supply.period, supply.budget, first), 0)
  claim covers(tasks, supply, first - 1, last)

  prove every interval in first..=last {
    is_covered(tasks, supply.period, supply.budget, interval)
  } by {
    longer_needs_more(tasks, interval, last)
  }
}

proof fn shortfall_starts_at(tasks: [Task], supply: Supply, deadline: Int, failed: Int, end: Int) {
  require 0 <= deadline <= failed, needed(tasks, deadline) == needed(tasks, failed)
  require not is_covered(tasks, supply.period, supply.budget, failed),
    covers(tasks, supply, failed, end)
  claim is_last_shortfall(tasks, supply, deadline, end)

  prove every interval in deadline + 1..=failed {
    needed(tasks, interval) <= needed(tasks, failed)
  } by {
    longer_needs_more(tasks, interval, failed)
  }
}

proof fn raising_covers(
  tasks: [Task],
  short: Supply,
  raised: Supply,
  checked: Int,
  failed: Int,
  unchecked: Int,
  end: Int,
) {
  require covers(tasks, short, 0, checked), covers(tasks, short, unchecked, end)
  require is_last_shortfall(tasks, short, failed, unchecked)
  require raised.period == short.period, is_covered(tasks, raised.period, raised.budget, failed)
  claim covers(tasks, raised, 0, checked), covers(tasks, raised, failed, end)

  period = short.period
  if raised.budget < short.budget {
    larger_supplies_more(period, raised.budget, short.budget, failed)
  }

  prove every interval in failed + 1..=end {
    is_covered(tasks, period, raised.budget, interval)
  } by {
    larger_supplies_more(period, short.budget, raised.budget, interval)
  }
}

// The long run.

proof fn due_repeats(tasks: [Task], hyperperiod: Int, interval: Int) {
  require is_common_multiple(tasks, hyperperiod), interval >= 0
  claim due(tasks, interval + hyperperiod) == due(tasks, interval) + work_in(tasks, hyperperiod)

  task = tasks.last() else return
  due_repeats(tasks[..tasks.size - 1], hyperperiod, interval)
  jobs_add_up(interval + task.period - task.deadline, hyperperiod, task.period, task.cost)
}

proof fn jobs_add_up(ticks: Int, multiple: Int, period: Int, cost: Int) {
  require ticks >= 0, multiple >= 0, period >= 1, multiple % period == 0
  claim (ticks + multiple) / period * cost == ticks / period * cost + multiple / period * cost
}

proof fn due_in_hyperperiod(workload: Workload) {
  claim due(workload.tasks, workload.hyperperiod.value()) == workload.work.value()
}

proof fn overload_fails(workload: Workload, period: Int) {
  require period >= 1, workload.work.value() > workload.hyperperiod.value()
  claim not passes(workload.tasks, period, period)

  due_in_hyperperiod(workload)
}

proof fn supply_is_below_its_rate(period: Int, budget: Int, interval: Int, work: Int) {
  require 0 <= budget < period, interval >= 1, work >= 1, budget * interval <= work * period
  claim worst_supply(period, budget, interval) < work
}

proof fn falls_behind(workload: Workload, period: Int, budget: Int) {
  require 0 <= budget < period
  require budget * workload.hyperperiod.value() <= workload.work.value() * period
  claim workload.tasks.is_empty() or not passes(workload.tasks, period, budget)

  if workload.tasks.is_empty() { return }
  supply_is_below_its_rate(period, budget, workload.hyperperiod.value(), workload.work.value())
}

pub proof fn hyperperiod_fails(workload: Workload, short: Supply) {
  spec hyperperiod = workload.hyperperiod.value()
  spec work = workload.work.value()
  claim if not workload.tasks.is_empty()
      and (work > hyperperiod
        or (short.gap() > 0 and short.budget * hyperperiod <= work * short.period)) {
    not is_covered(workload.tasks, short.period, short.budget, hyperperiod)
  }

  if workload.tasks.is_empty() { return }
  due_in_hyperperiod(workload)
  if short.gap() > 0 and short.budget * hyperperiod <= work * short.period {
    supply_is_below_its_rate(short.period, short.budget, hyperperiod, work)
  }
}

// When the search can stop.

spec fn demand_line(tasks: [Task], interval: Int) -> Int {
  tasks.sum(
    task => ((interval + task.period - task.deadline) * task.cost + task.period - 1) / task.period
  )
}

spec fn lines_have_crossed(tasks: [Task], supply: Supply, interval: Int) -> Bool {
  (demand_line(tasks, interval) + longest_delay_beyond(tasks, interval)) * supply.period
    <= (interval - 2 * supply.gap()) * supply.budget
}

spec fn is_full_and_implicit(workload: Workload, supply: Supply, checked: Int) -> Bool {
  supply.gap() == 0
    and longest_delay_beyond(workload.tasks, checked) == 0
    and workload.work.value() <= workload.hyperperiod.value()
    and every task in workload.tasks { task.deadline == task.period }
}

proof fn ways_to_settle(workload: Workload, supply: Supply, checked: Int) {
  claim if covers(workload.tasks, supply, 0, checked)
      and (workload.hyperperiod.value() <= checked
        or is_full_and_implicit(workload, supply, checked)
        or (checked > 2 * supply.gap() and lines_have_crossed(workload.tasks, supply, checked))) {
    passes(workload.tasks, supply.period, supply.budget)
  }

  tasks = workload.tasks
  if not covers(tasks, supply, 0, checked) { return }
  if workload.hyperperiod.value() <= checked {
    prove every length: Count {
      is_covered(tasks, supply.period, supply.budget, length.value)
    } by {
      one_hyperperiod_is_enough(workload, supply, length.value)
    }
  } else if is_full_and_implicit(workload, supply, checked) {
    prove every length: Count {
      is_covered(tasks, supply.period, supply.budget, length.value)
    } by {
      if length.value > checked { load_is_enough(workload, supply, length.value) }
    }
  } else if checked > 2 * supply.gap() and lines_have_crossed(tasks, supply, checked) {
    prove every length: Count {
      is_covered(tasks, supply.period, supply.budget, length.value)
    } by {
      if length.value > checked { stays_ahead(tasks, supply, checked, length.value) }
    }
  }
}

proof fn supplies_add_up(period: Int, budget: Int, first: Int, second: Int) {
  require 0 <= budget <= period, first >= 0, second >= 0
  claim worst_supply(period, budget, first) + worst_supply(period, budget, second)
    <= worst_supply(period, budget, first + second)

  gap = period - budget
  if period == 0 or first < gap or second < gap { return }

  whole = (first - gap) / period + (second - gap) / period
  rest = (first - gap) % period + (second - gap) % period + gap
  whole_periods_supply_budgets(period, budget, whole, rest)
}

proof fn whole_periods_supply_budgets(period: Int, budget: Int, whole: Int, rest: Int) {
  require 0 <= budget <= period, period >= 1, whole >= 0, rest >= 0
  claim worst_supply(period, budget, whole * period + rest + period - budget)
    == whole * budget + worst_supply(period, budget, rest + period - budget)
}

proof fn one_hyperperiod_is_enough(workload: Workload, supply: Supply, interval: Int) {
  require covers(workload.tasks, supply, 0, workload.hyperperiod.value())
  claim is_covered(workload.tasks, supply.period, supply.budget, interval)
  decreases interval

  hyperperiod = workload.hyperperiod.value()
  if interval <= hyperperiod { return }
  one_hyperperiod_is_enough(workload, supply, interval - hyperperiod)
  due_in_hyperperiod(workload)
  due_repeats(workload.tasks, hyperperiod, interval - hyperperiod)
  supplies_add_up(supply.period, supply.budget, interval - hyperperiod, hyperperiod)
}

proof fn load_is_enough(workload: Workload, supply: Supply, interval: Int) {
  require is_full_and_implicit(workload, supply, interval)
  claim is_covered(workload.tasks, supply.period, supply.budget, interval)

  if interval <= 0 { return }
  never_outruns_processor(workload, interval)
}

// From `crossed` on, demand grows no faster than its line's average so far, and supply no slower.
proof fn stays_ahead(tasks: [Task], supply: Supply, crossed: Int, interval: Int) {
  require 2 * supply.gap() < crossed <= interval, lines_have_crossed(tasks, supply, crossed)
  claim is_covered(tasks, supply.period, supply.budget, interval)

  demand_is_under_line(tasks, crossed, interval)
  blocked = longest_delay_beyond(tasks, crossed)
  prove blocking(tasks, interval) <= blocked
  mul_monotonic(crossed, interval, blocked)
  supply_is_over_line(
    supply.period,
    supply.budget,
    demand_line(tasks, crossed) + blocked,
    crossed,
    interval,
  )
}

proof fn supply_is_over_line(period: Int, budget: Int, level: Int, crossed: Int, interval: Int) {
  require period >= 1, 0 <= budget <= period, 2 * (period - budget) < crossed <= interval
  require level * period <= (crossed - 2 * (period - budget)) * budget
  claim level * interval <= worst_supply(period, budget, interval) * crossed

  blackout = 2 * (period - budget)
  mul_monotonic(
    (interval - blackout) * budget,
    worst_supply(period, budget, interval) * period,
    crossed,
  )
}

proof fn demand_is_under_line(tasks: [Task], crossed: Int, interval: Int) {
  require 0 < crossed <= interval
  claim due(tasks, interval) * crossed <= demand_line(tasks, crossed) * interval

  task = tasks.last() else return
  demand_is_under_line(tasks[..tasks.size - 1], crossed, interval)
  task_is_under_line(task.cost, task.period, task.period - task.deadline, crossed, interval)
}

proof fn task_is_under_line(cost: Int, period: Int, lead: Int, crossed: Int, interval: Int) {
  require cost >= 1, period >= 1, lead >= 0, 0 < crossed <= interval
  claim (interval + lead) / period * cost * crossed
    <= ((crossed + lead) * cost + period - 1) / period * interval

  mul_monotonic((interval + lead) / period * period, interval + lead, cost * crossed)
  mul_monotonic(
    (crossed + lead) * cost,
    ((crossed + lead) * cost + period - 1) / period * period,
    interval,
  )
}
