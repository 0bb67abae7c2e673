part of fixed_priority

spec fn is_behind_until(tasks: [Task], blocked: Int, supply: Supply, time: Int) -> Bool {
  every earlier in 1..time {
    released(tasks, earlier) + blocked > worst_supply(supply.period, supply.budget, earlier)
  }
}

// The times that the search skips can't pass.
proof fn stays_behind(tasks: [Task], blocked: Int, supply: Supply, from: Int, last: Int) {
  require from >= 1, is_behind_until(tasks, blocked, supply, from)
  require released(tasks, from) + blocked > worst_supply(supply.period, supply.budget, last)
  claim is_behind_until(tasks, blocked, supply, last + 1)
}

proof fn still_meets_deadline(tasks: [Task], rank: Int, period: Int, smaller: Int, larger: Int) {
  require 0 <= smaller <= larger <= period, meets_deadline(tasks, rank, period, smaller)
  claim meets_deadline(tasks, rank, period, larger)
}

spec fn demand_line(tasks: [Task], deadline: Int) -> Int {
  tasks.sum(task => subticks * max(deadline, task.period) * task.cost / task.period)
}

proof fn never_catches_up(tasks: [Task], supply: Supply, deadline: Int) {
  require demand_line(tasks, deadline) * supply.period > subticks * deadline * supply.budget
  claim is_behind_until(tasks, 0, supply, deadline + 1)

  prove every time in 1..=deadline {
    released(tasks, time) > worst_supply(supply.period, supply.budget, time)
  } by {
    demand_is_over_line(tasks, deadline, time)
    steeper_stays_above(
      supply,
      demand_line(tasks, deadline),
      subticks * deadline,
      released(tasks, time),
      time,
    )
  }
}

proof fn steeper_stays_above(supply: Supply, rise: Int, run: Int, work: Int, time: Int) {
  require run >= 1, time >= 1, rise * supply.period > run * supply.budget, work * run >= rise * time
  claim work > worst_supply(supply.period, supply.budget, time)

  prove worst_supply(supply.period, supply.budget, time) * supply.period <= time * supply.budget
}

proof fn demand_is_over_line(tasks: [Task], deadline: Int, time: Int) {
  require 1 <= time <= deadline
  claim released(tasks, time) * (subticks * deadline) >= demand_line(tasks, deadline) * time

  task = tasks.last() else return
  demand_is_over_line(tasks[..tasks.size - 1], deadline, time)
  task_is_over_line(task.cost, task.period, deadline, time)
}

proof fn task_is_over_line(cost: Int, period: Int, deadline: Int, time: Int) {
  require cost >= 1, period >= 1, 1 <= time <= deadline
  claim (time + period - 1) / period * cost * (subticks * deadline)
    >= subticks * max(deadline, period) * cost / period * time

  jobs = (time + period - 1) / period
  scaled = subticks * max(deadline, period) * cost
  mul_monotonic(max(deadline, period) * time, jobs * period * deadline, subticks * cost)
  mul_monotonic(scaled / period * period, scaled, time)
}

spec fn has_no_release(tasks: [Task], from: Int, end: Int) -> Bool {
  every task in tasks { end <= (from + task.period - 1) / task.period * task.period }
}

// The lowest task passes in some interval, where at least the average work is released.
pub proof fn passing_outpaces_load(tasks: [Task], hyperperiod: Int, supply: Supply) {
  require not tasks.is_empty(),
    is_common_multiple(tasks, hyperperiod),
    passes(tasks, supply.period, supply.budget)

  spec work = work_in(tasks, hyperperiod)
  spec outpaces = if supply.gap() == 0 {
    work <= hyperperiod
  } else {
    work * supply.period < supply.budget * hyperperiod
  }

  claim outpaces

  prove every time in 1..=tasks[tasks.size - 1].deadline {
    if released(tasks, time) <= worst_supply(supply.period, supply.budget, time) { outpaces }
  } by {
    at_least_average(tasks, hyperperiod, time)
    covering_outpaces(supply, work, hyperperiod, released(tasks, time), time)
  }
}

proof fn covering_outpaces(supply: Supply, work: Int, hyperperiod: Int, covered: Int, time: Int) {
  require time >= 1, hyperperiod >= 1, work * time <= covered * hyperperiod
  require 1 <= covered <= worst_supply(supply.period, supply.budget, time)
  claim if supply.gap() == 0 {
    work <= hyperperiod
  } else {
    work * supply.period < supply.budget * hyperperiod
  }

  if supply.gap() == 0 {
    mul_monotonic(covered, time, hyperperiod)
    return
  }

  prove covered * supply.period < supply.budget * time
  mul_monotonic(covered * supply.period + 1, supply.budget * time, hyperperiod)
  mul_monotonic(work * time, covered * hyperperiod, supply.period)
}

proof fn at_least_average(tasks: [Task], hyperperiod: Int, time: Int) {
  require is_common_multiple(tasks, hyperperiod), time >= 1
  claim work_in(tasks, hyperperiod) * time <= released(tasks, time) * hyperperiod
  claim released(tasks, time) >= tasks.size

  task = tasks.last() else return
  at_least_average(tasks[..tasks.size - 1], hyperperiod, time)
  jobs = (time + task.period - 1) / task.period
  prove hyperperiod / task.period * time <= jobs * hyperperiod
  mul_monotonic(hyperperiod / task.period * time, jobs * hyperperiod, task.cost)
}
