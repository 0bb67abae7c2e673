part of deadlines

// What the proofs for both kinds of policy use.

// The work that's left of the jobs that are released by this time.
spec fn work_by(task: Progress, time: Int) -> Int {
  if time < task.release { 0 } else { task.left + (time - task.release) / task.period * task.cost }
}

spec fn step(schedule: Schedule, grants: [Bool], now: Int) -> Schedule {
  require 0 <= now < grants.size

  if grants[now] { schedule.after_tick(now) } else { schedule }
}

proof fn tick_does_work(task: Progress, now: Int, time: Int) {
  require task.left >= 1
  claim work_by(task.after_tick(now), time)
    == if time < task.release { 0 } else { work_by(task, time) - 1 }
}

proof fn new_work_is_as_declared(task: Progress, declared: Task, now: Int, time: Int) {
  require is_as_declared(task, declared), task.release >= now, time - now + task.period >= 0
  claim work_by(task, time) <= (time - now + declared.period) / declared.period * declared.cost
}
