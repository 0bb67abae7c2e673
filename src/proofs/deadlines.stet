part of deadlines

// What the proofs for both kinds of policy use.

// The work that's left of the jobs that are released by this time.
spec fn work_by(task: Progress, time: Int) -> Int {
  if time < task.release { 0 } else { task.left + (time - task.release) / task.period * task.cost }
}

// The ticks from `start` up to `end` in which no job can be left waiting to hold.
spec fn sure_ticks(declared: [Task], budgets: [Int], start: Int, end: Int) -> Int {
  available(dependable(budgets, longest_delay(declared)), start, end)
}

spec fn is_supplied(declared: [Task], supply: Supply, budgets: [Int]) -> Bool {
  supply.is_honored(dependable(budgets, longest_delay(declared)))
}

proof fn first_tick_is_sure(declared: [Task], budgets: [Int], now: Int, time: Int) {
  require 0 <= now < budgets.size, now < time
  claim sure_ticks(declared, budgets, now, time)
    == sure_ticks(declared, budgets, now + 1, time) + work_is_sure(declared, budgets[now])
}

spec fn work_is_sure(declared: [Task], budget: Int) -> Int {
  if budget > longest_delay(declared) { 1 } else { 0 }
}

// Whether the jobs are as declared, and any hold is part of a job that began before `now`.
spec fn is_sound(schedule: Schedule, declared: [Task], now: Int) -> Bool {
  keeps_to(schedule, declared)
    and (schedule.held == 0
      or (0 <= schedule.holder < declared.size
        and schedule.tasks[schedule.holder].release < now
        and 0 < schedule.held <= schedule.tasks[schedule.holder].left
        and schedule.held <= declared[schedule.holder].delay()))
}

spec fn step(schedule: Schedule, budget: Int, now: Int) -> Schedule {
  if budget > 0 { schedule.after_work(now, budget) } else { schedule }
}

// The run up to `now`, if stale jobs were never passed over.
spec fn keeping_stale(first: Schedule, budgets: [Int], now: Int) -> Schedule {
  require 0 <= now <= budgets.size
  decreases now

  if now == 0 { return first }
  step(keeping_stale(first, budgets, now - 1), budgets[now - 1], now - 1)
}

spec fn would_be_on_time(first: Schedule, budgets: [Int], now: Int) -> Bool {
  require 0 <= now <= budgets.size

  every task in keeping_stale(first, budgets, now).tasks { is_on_time(task, now) }
}

proof fn dropping_changes_nothing(first: Schedule, budgets: [Int], now: Int) {
  require 0 <= now <= budgets.size, every time in 0..=now { would_be_on_time(first, budgets, time) }
  claim first.after(budgets[..now]) == keeping_stale(first, budgets, now)
  decreases now

  if now == 0 { return }
  dropping_changes_nothing(first, budgets, now - 1)
  nothing_is_stale(keeping_stale(first, budgets, now - 1), now - 1)
}

// A tick changes nothing only if it isn't sure, or no job is ready.
proof fn step_is_sound(schedule: Schedule, declared: [Task], budget: Int, now: Int) {
  require is_sound(schedule, declared, now)

  spec next = step(schedule, budget, now)
  claim is_sound(next, declared, now + 1), next.is_edf == schedule.is_edf
  claim every rank, task in schedule.tasks { next.tasks[rank].release >= task.release }
  claim if budget > 0 and schedule.pick(now) is some(rank) and not schedule.waits(rank, budget) {
    schedule.picks(rank, now)
      and schedule.tasks[rank].release <= now
      and next == schedule.with_task(
        rank,
        schedule.tasks[rank].after_tick(now),
        schedule.hold_ahead(rank) - 1,
      )
      and (next.held == 0 or next.tasks[rank].release == schedule.tasks[rank].release)
  } else {
    next == schedule
      and (budget <= longest_delay(declared) or every task in schedule.tasks { task.release > now })
  }

  no_tick_is_wasted(schedule, now, budget)
  rank = schedule.pick(now) else return

  // This is why setting the longest delay aside is enough: a sure tick has room for any hold.
  prove schedule.tasks[rank].hold <= declared[rank].delay() + 1 <= longest_delay(declared) + 1
}

proof fn tick_does_work(task: Progress, now: Int, time: Int) {
  require task.left >= 1
  claim work_by(task.after_tick(now), time)
    == if time < task.release { 0 } else { work_by(task, time) - 1 }
}

proof fn new_work_is_as_declared(task: Progress, declared: Task, now: Int, time: Int) {
  require is_as_declared(task, declared), task.release >= now, time - now + task.period >= 0
  claim work_by(task, time) <= (time - now + declared.period) / declared.period * declared.cost
}
