// Proves that the supply test is enough: tasks that pass it, and keep to their costs, meet every
// deadline, whatever their offsets and wherever their budgets fall.
import ./edf
import ./fixed_priority { meets_deadline, released }
import ./schedule { Progress, Schedule, no_tick_is_wasted, nothing_is_stale }
import ./subsystem { Subsystem }
import ./supply { Count, Supply, available, available_splits, dependable, worst_supply }
import ./workload { Task, longest_delay }

part proofs/deadlines, proofs/deadlines_edf, proofs/deadlines_fixed

// Whether the schedule has these tasks, and none of its jobs costs more than was declared.
pub spec fn keeps_to(schedule: Schedule, declared: [Task]) -> Bool {
  schedule.tasks.size == declared.size
    and every rank, task in schedule.tasks { is_as_declared(task, declared[rank]) }
}

spec fn is_as_declared(task: Progress, declared: Task) -> Bool {
  task.period == declared.period
    and task.deadline == declared.deadline
    and task.hold == declared.hold
    and task.after == declared.after
    and task.after + task.hold <= task.cost
    and 1 <= task.left <= task.cost <= declared.cost
}

pub spec fn is_unstarted(schedule: Schedule) -> Bool {
  schedule.held == 0
    and every task in schedule.tasks { task.release >= 0 and task.late == 0 and task.dropped == 0 }
}

// Whether no job has finished late or been dropped, and none is due but unfinished.
spec fn is_on_time(task: Progress, now: Int) -> Bool {
  task.late == 0 and task.dropped == 0 and now < task.release + task.deadline
}

pub proof fn none_is_missed(subsystem: Subsystem, supply: Supply, first: Schedule, budgets: [Int]) {
  require subsystem.passes(supply.period, supply.budget)
  require supply.is_honored(dependable(budgets, longest_delay(subsystem.workload.tasks)))
  require first.is_edf == (subsystem.policy == :edf), is_unstarted(first)
  require keeps_to(first, subsystem.workload.tasks)
  claim every task in first.after(budgets).tasks { task.missed(budgets.size) == 0 }
  claim every task in first.after(budgets).tasks { task.dropped == 0 }

  // No job would be late if stale ones were kept, so none ever goes stale.
  prove every now in 0..=budgets.size { would_be_on_time(first, budgets, now) } by {
    policy_is_on_time(subsystem, supply, first, budgets, now)
  }

  dropping_changes_nothing(first, budgets, budgets.size)
}

proof fn policy_is_on_time(
  subsystem: Subsystem,
  supply: Supply,
  first: Schedule,
  budgets: [Int],
  now: Int,
) {
  spec declared = subsystem.workload.tasks

  require subsystem.passes(supply.period, supply.budget), is_supplied(declared, supply, budgets)
  require first.is_edf == (subsystem.policy == :edf), is_unstarted(first)
  require keeps_to(first, declared), 0 <= now <= budgets.size

  claim would_be_on_time(first, budgets, now)

  if first.is_edf {
    edf_is_on_time(first, declared, supply, budgets, now)
  } else {
    fixed_is_on_time(first, declared, supply, budgets, 0, now)
    prove every rank, task in keeping_stale(first, budgets, now).tasks {
      is_on_time(task, now)
    } by {
      // Each rank has its own argument, in which the tasks below it only count by their holds.
      fixed_is_on_time(first, declared, supply, budgets, rank, now)
    }
  }
}
