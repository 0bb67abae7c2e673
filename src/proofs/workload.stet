part of workload

// Tasks that fit in their hyperperiod fit in any number of ticks.
pub proof fn never_outruns_processor(workload: Workload, ticks: Int) {
  require workload.work.value() <= workload.hyperperiod.value(), ticks >= 0
  claim work_in(workload.tasks, ticks) <= ticks

  at_most_average(workload.tasks, workload.hyperperiod.value(), ticks)
}

proof fn at_most_average(tasks: [Task], hyperperiod: Int, ticks: Int) {
  require is_common_multiple(tasks, hyperperiod), ticks >= 0
  claim work_in(tasks, ticks) * hyperperiod <= work_in(tasks, hyperperiod) * ticks

  task = tasks.last() else return
  at_most_average(tasks[..tasks.size - 1], hyperperiod, ticks)
  prove ticks / task.period * hyperperiod <= hyperperiod / task.period * ticks
  mul_monotonic(ticks / task.period * hyperperiod, hyperperiod / task.period * ticks, task.cost)
}
