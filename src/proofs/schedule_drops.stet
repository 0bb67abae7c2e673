part of schedule

// In a tick, a task may drop its stale jobs, then may work, and then may drop stale jobs again.

spec fn may_drop(task: Progress, next: Progress, now: Int) -> Bool {
  next == task or next == task.without_stale(now)
}

proof fn tick_by_task(schedule: Schedule, rank: Int, now: Int, budget: Int) {
  require 0 <= rank < schedule.tasks.size

  spec fresh = schedule.without_stale(now)
  spec next = schedule.after_tick(now, budget)
  claim next.tasks.size == schedule.tasks.size
    and may_drop(schedule.tasks[rank], fresh.tasks[rank], now)
    and (may_drop(fresh.tasks[rank], next.tasks[rank], now + 1)
      or (fresh.picks(rank, now)
        and may_drop(fresh.tasks[rank].after_tick(now), next.tasks[rank], now + 1)))
}

// Whether every job that the task has left behind since `first` was either finished or dropped.
spec fn keeps_count(first: Progress, task: Progress) -> Bool {
  task.period == first.period
    and task.deadline == first.deadline
    and task.release == first.release + (task.finished + task.dropped) * task.period
    and 0 <= task.late <= task.finished
    and task.dropped >= 0
    and if task.drops_late { task.late == 0 and task.worst_response <= task.deadline }
}

proof fn each_change_keeps_count(first: Progress, task: Progress, now: Int) {
  require keeps_count(first, task)
  claim keeps_count(first, task.without_stale(now)), keeps_count(first, task.after_tick(now))
}

proof fn run_keeps_count(first: Schedule, rank: Int, budgets: [Int]) {
  require 0 <= rank < first.tasks.size, first.tasks[rank].has_no_record()

  spec tasks = first.after(budgets).tasks
  claim tasks.size == first.tasks.size and keeps_count(first.tasks[rank], tasks[rank])

  decreases budgets.size

  budget = budgets.last() else return
  now = budgets.size - 1
  run_keeps_count(first, rank, budgets[..now])
  before = first.after(budgets[..now])
  fresh = before.without_stale(now).tasks[rank]
  tick_by_task(before, rank, now, budget)
  each_change_keeps_count(first.tasks[rank], fresh, now)
}
