part of workload

proof fn completes_multiple(number: Int, period: Int, common: Int) {
  require period >= 1, common >= 1, period % common == 0
  claim if number >= 0 and number % period % common == 0 {
    number * (period / common) % period == 0
  }

  if number >= 0 and number % period % common == 0 {
    periods = number / period * (period / common) + number % period / common
    prove number * (period / common) == periods * period
  }
}

proof fn multiple_scales(number: Int, period: Int, factor: Int) {
  require number >= 0, period >= 1, factor >= 1, number % period == 0
  claim number * factor % period == 0

  prove number * factor == number / period * factor * period
}

proof fn stays_common_multiple(tasks: [Task], ticks: Int, factor: Int) {
  require is_common_multiple(tasks, ticks), factor >= 1
  claim is_common_multiple(tasks, ticks * factor)

  prove every task in tasks { ticks * factor % task.period == 0 } by {
    multiple_scales(ticks, task.period, factor)
  }
}

// Tasks that fit in their hyperperiod fit in any number of ticks.
pub proof fn never_outruns_processor(workload: Workload, ticks: Int) {
  require workload.work.value() <= workload.hyperperiod.value(), ticks >= 0
  claim work_in(workload.tasks, ticks) <= ticks

  at_most_average(workload.tasks, workload.hyperperiod.value(), ticks)
}

proof fn at_most_average(tasks: [Task], hyperperiod: Int, ticks: Int) {
  require is_common_multiple(tasks, hyperperiod), ticks >= 0
  claim work_in(tasks, ticks) * hyperperiod <= work_in(tasks, hyperperiod) * ticks

  task = tasks.last() else return
  at_most_average(tasks[..tasks.size - 1], hyperperiod, ticks)
  prove ticks / task.period * hyperperiod <= hyperperiod / task.period * ticks
  mul_monotonic(ticks / task.period * hyperperiod, hyperperiod / task.period * ticks, task.cost)
}
