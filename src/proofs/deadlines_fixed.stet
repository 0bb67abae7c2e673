part of deadlines

// Under fixed priorities, a task always has a time, no later than its deadline, by which the
// sure ticks catch up with all that it and its betters release, and the rest of any hold below it.
// While any of them is ready, every sure tick goes to that work. When none is, the supply test
// gives a new such time.

spec fn backlog(tasks: [Progress], time: Int) -> Int { tasks.sum(task => work_by(task, time - 1)) }

spec fn backlog_or_held(schedule: Schedule, rank: Int, time: Int) -> Int {
  require 0 <= rank < schedule.tasks.size

  backlog(schedule.tasks[..rank + 1], time) + if schedule.holder > rank { schedule.held } else { 0 }
}

spec fn catches_up_by(
  schedule: Schedule,
  declared: [Task],
  rank: Int,
  budgets: [Int],
  now: Int,
  time: Int,
) -> Bool {
  tasks = schedule.tasks
  0 <= rank < tasks.size
    and now < time <= tasks[rank].release + tasks[rank].deadline
    and backlog_or_held(schedule, rank, time) <= sure_ticks(declared, budgets, now, time)
}

// Whether this is the interval in which the task passes the supply test.
spec fn passes_in(declared: [Task], rank: Int, supply: Supply, interval: Int) -> Bool {
  0 <= rank < declared.size
    and 1 <= interval <= declared[rank].deadline
    and released(declared[..rank + 1], interval) + fixed_priority.blocking(declared, rank)
      <= worst_supply(supply.period, supply.budget, interval)
}

spec fn are_unreleased(tasks: [Progress], rank: Int, now: Int) -> Bool {
  every at, task in tasks { at > rank or task.release >= now }
}

// The last time, up to `now`, at which the task and its betters had no earlier work left.
spec fn busy_since(first: Schedule, rank: Int, budgets: [Int], now: Int) -> Int {
  require 0 <= now <= budgets.size
  decreases now

  if now == 0 or are_unreleased(keeping_stale(first, budgets, now).tasks, rank, now) { return now }
  busy_since(first, rank, budgets, now - 1)
}

proof fn fixed_is_on_time(
  first: Schedule,
  declared: [Task],
  supply: Supply,
  budgets: [Int],
  rank: Int,
  now: Int,
) {
  require not first.is_edf, keeps_to(first, declared), is_unstarted(first), 0 <= now <= budgets.size
  require meets_deadline(declared, rank, supply.period, supply.budget),
    is_supplied(declared, supply, budgets)

  spec tasks = keeping_stale(first, budgets, now).tasks
  claim tasks.size == declared.size and is_on_time(tasks[rank], now)

  prove every interval in 1..=declared[rank].deadline {
    if released(declared[..rank + 1], interval) + fixed_priority.blocking(declared, rank)
        <= worst_supply(supply.period, supply.budget, interval) {
      tasks.size == declared.size and is_on_time(tasks[rank], now)
    }
  } by {
    always_catches_up(first, declared, supply, budgets, rank, interval, now)
  }
}

proof fn always_catches_up(
  first: Schedule,
  declared: [Task],
  supply: Supply,
  budgets: [Int],
  rank: Int,
  interval: Int,
  now: Int,
) {
  require not first.is_edf, keeps_to(first, declared), is_unstarted(first), 0 <= now <= budgets.size
  require passes_in(declared, rank, supply, interval), is_supplied(declared, supply, budgets)

  spec schedule = keeping_stale(first, budgets, now)
  spec time = busy_since(first, rank, budgets, now) + interval
  claim not schedule.is_edf
    and is_sound(schedule, declared, now)
    and catches_up_by(schedule, declared, rank, budgets, now, time)
    and is_on_time(schedule.tasks[rank], now)

  decreases now

  if now == 0 {
    new_backlog_fits(first, declared, supply, budgets, rank, interval, 0)
    return
  }

  always_catches_up(first, declared, supply, budgets, rank, interval, now - 1)
  before = keeping_stale(first, budgets, now - 1)
  step_is_sound(before, declared, budgets[now - 1], now - 1)
  if are_unreleased(schedule.tasks, rank, now) {
    new_backlog_fits(schedule, declared, supply, budgets, rank, interval, now)
  } else {
    still_catches_up(before, declared, budgets, rank, now - 1, time)
  }
}

proof fn still_catches_up(
  schedule: Schedule,
  declared: [Task],
  budgets: [Int],
  rank: Int,
  now: Int,
  time: Int,
) {
  require not schedule.is_edf, is_sound(schedule, declared, now), 0 <= now < budgets.size
  require catches_up_by(schedule, declared, rank, budgets, now, time)

  spec next = step(schedule, budgets[now], now)

  require not are_unreleased(next.tasks, rank, now + 1)

  claim catches_up_by(next, declared, rank, budgets, now + 1, time)

  tick_cuts_backlog(schedule, declared, budgets[now], rank, now, time)
  first_tick_is_sure(declared, budgets, now, time)
  prove backlog(next.tasks[..rank + 1], time) > 0
}

proof fn tick_cuts_backlog(
  schedule: Schedule,
  declared: [Task],
  budget: Int,
  rank: Int,
  now: Int,
  time: Int,
) {
  require not schedule.is_edf, is_sound(schedule, declared, now)
  require 0 <= rank < schedule.tasks.size,
    now < time,
    not are_unreleased(schedule.tasks, rank, now + 1)

  spec next = step(schedule, budget, now)
  claim rank < next.tasks.size
    and backlog_or_held(next, rank, time)
      <= backlog_or_held(schedule, rank, time) - work_is_sure(declared, budget)

  step_is_sound(schedule, declared, budget, now)
  picked = schedule.pick(now) else return
  if budget <= 0 or schedule.waits(picked, budget) { return }
  tick_does_work(schedule.tasks[picked], now, time - 1)
}

proof fn new_backlog_fits(
  schedule: Schedule,
  declared: [Task],
  supply: Supply,
  budgets: [Int],
  rank: Int,
  interval: Int,
  now: Int,
) {
  require is_sound(schedule, declared, now), now >= 0, are_unreleased(schedule.tasks, rank, now)
  require passes_in(declared, rank, supply, interval), is_supplied(declared, supply, budgets)
  claim catches_up_by(schedule, declared, rank, budgets, now, now + interval)

  new_backlog_is_released(schedule.tasks[..rank + 1], declared[..rank + 1], now, interval)
}

proof fn new_backlog_is_released(tasks: [Progress], declared: [Task], now: Int, interval: Int) {
  require interval >= 1, tasks.size == declared.size
  require every rank, task in tasks { is_as_declared(task, declared[rank]) and task.release >= now }
  claim backlog(tasks, now + interval) <= released(declared, interval)

  task = tasks.last() else return
  last = tasks.size - 1
  new_backlog_is_released(tasks[..last], declared[..last], now, interval)
  new_work_is_as_declared(task, declared[last], now, now + interval - 1)
}
