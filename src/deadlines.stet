// Proves that the supply test is enough: tasks that pass it, and keep to their costs, meet every
// deadline, whatever their offsets and wherever their budgets fall.
import ./edf
import ./schedule { Progress, Schedule, no_tick_is_wasted }
import ./supply { Count, Supply, available, available_splits, worst_supply }
import ./workload { Task }

part proofs/deadlines, proofs/deadlines_edf

// Whether the schedule has these tasks, and none of its jobs costs more than was declared.
pub spec fn keeps_to(schedule: Schedule, declared: [Task]) -> Bool {
  schedule.tasks.size == declared.size
    and every rank, task in schedule.tasks { is_as_declared(task, declared[rank]) }
}

spec fn is_as_declared(task: Progress, declared: Task) -> Bool {
  task.period == declared.period
    and task.deadline == declared.deadline
    and 1 <= task.left <= task.cost <= declared.cost
}

pub spec fn is_unstarted(schedule: Schedule) -> Bool {
  every task in schedule.tasks { task.release >= 0 and task.late == 0 }
}

// Whether no job has finished late, and none is due but unfinished.
spec fn is_on_time(task: Progress, now: Int) -> Bool {
  task.late == 0 and now < task.release + task.deadline
}
