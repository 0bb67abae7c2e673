part of deadlines

// Under fixed priorities, a task always has a time, no later than its deadline, by which the
// available ticks catch up with all that it and its betters release. While any of them is ready,
// every granted tick goes to that work. When none is, the supply test gives a new such time.

spec fn backlog(tasks: [Progress], time: Int) -> Int { tasks.sum(task => work_by(task, time - 1)) }

spec fn catches_up_by(tasks: [Progress], rank: Int, grants: [Bool], now: Int, time: Int) -> Bool {
  0 <= rank < tasks.size
    and now < time <= tasks[rank].release + tasks[rank].deadline
    and backlog(tasks[..rank + 1], time) <= available(grants, now, time)
}

// Whether this is the interval in which the task passes the supply test.
spec fn passes_in(declared: [Task], rank: Int, supply: Supply, interval: Int) -> Bool {
  0 <= rank < declared.size
    and 1 <= interval <= declared[rank].deadline
    and released(declared[..rank + 1], interval)
      <= worst_supply(supply.period, supply.budget, interval)
}

spec fn are_unreleased(tasks: [Progress], rank: Int, now: Int) -> Bool {
  every at, task in tasks { at > rank or task.release >= now }
}

// The last time, up to `now`, at which the task and its betters had no earlier work left.
spec fn busy_since(first: Schedule, rank: Int, grants: [Bool], now: Int) -> Int {
  require 0 <= now <= grants.size
  decreases now

  if now == 0 or are_unreleased(first.after(grants[..now]).tasks, rank, now) { return now }
  busy_since(first, rank, grants, now - 1)
}

proof fn fixed_is_on_time(
  first: Schedule,
  declared: [Task],
  supply: Supply,
  grants: [Bool],
  rank: Int,
) {
  require not first.is_edf, keeps_to(first, declared), is_unstarted(first)
  require meets_deadline(declared, rank, supply.period, supply.budget), supply.is_honored(grants)

  spec tasks = first.after(grants[..grants.size]).tasks
  claim tasks.size == declared.size and is_on_time(tasks[rank], grants.size)

  prove every interval in 1..=declared[rank].deadline {
    if released(declared[..rank + 1], interval)
        <= worst_supply(supply.period, supply.budget, interval) {
      tasks.size == declared.size and is_on_time(tasks[rank], grants.size)
    }
  } by {
    always_catches_up(first, declared, supply, grants, rank, interval, grants.size)
  }
}

proof fn always_catches_up(
  first: Schedule,
  declared: [Task],
  supply: Supply,
  grants: [Bool],
  rank: Int,
  interval: Int,
  now: Int,
) {
  require not first.is_edf, keeps_to(first, declared), is_unstarted(first), 0 <= now <= grants.size
  require passes_in(declared, rank, supply, interval), supply.is_honored(grants)

  spec schedule = first.after(grants[..now])
  spec time = busy_since(first, rank, grants, now) + interval
  claim not schedule.is_edf
    and keeps_to(schedule, declared)
    and catches_up_by(schedule.tasks, rank, grants, now, time)
    and is_on_time(schedule.tasks[rank], now)

  decreases now

  if now == 0 {
    new_backlog_fits(first, declared, supply, grants, rank, interval, 0)
    return
  }

  always_catches_up(first, declared, supply, grants, rank, interval, now - 1)
  before = first.after(grants[..now - 1])
  if are_unreleased(schedule.tasks, rank, now) {
    new_backlog_fits(schedule, declared, supply, grants, rank, interval, now)
  } else {
    still_catches_up(before, declared, grants, rank, now - 1, time)
  }
}

proof fn still_catches_up(
  schedule: Schedule,
  declared: [Task],
  grants: [Bool],
  rank: Int,
  now: Int,
  time: Int,
) {
  require not schedule.is_edf, keeps_to(schedule, declared), 0 <= now < grants.size
  require catches_up_by(schedule.tasks, rank, grants, now, time)
  require not are_unreleased(step(schedule, grants, now).tasks, rank, now + 1)
  claim catches_up_by(step(schedule, grants, now).tasks, rank, grants, now + 1, time)

  no_tick_is_wasted(schedule, now)
  if grants[now] { tick_cuts_backlog(schedule, rank, now, time) }
  available_splits(grants, now, now + 1, time)
}

proof fn tick_cuts_backlog(schedule: Schedule, rank: Int, now: Int, time: Int) {
  require not schedule.is_edf, every task in schedule.tasks { task.left >= 1 }
  require 0 <= rank < schedule.tasks.size,
    now < time,
    not are_unreleased(schedule.tasks, rank, now + 1)

  spec after = schedule.after_tick(now).tasks
  claim rank < after.size
    and backlog(after[..rank + 1], time) == backlog(schedule.tasks[..rank + 1], time) - 1

  no_tick_is_wasted(schedule, now)
  picked = schedule.pick(now) else return
  task = schedule.tasks[picked]
  tick_does_work(task, now, time - 1)
}

proof fn new_backlog_fits(
  schedule: Schedule,
  declared: [Task],
  supply: Supply,
  grants: [Bool],
  rank: Int,
  interval: Int,
  now: Int,
) {
  require keeps_to(schedule, declared), now >= 0, are_unreleased(schedule.tasks, rank, now)
  require passes_in(declared, rank, supply, interval), supply.is_honored(grants)
  claim catches_up_by(schedule.tasks, rank, grants, now, now + interval)

  new_backlog_is_released(schedule.tasks[..rank + 1], declared[..rank + 1], now, interval)
}

proof fn new_backlog_is_released(tasks: [Progress], declared: [Task], now: Int, interval: Int) {
  require interval >= 1, tasks.size == declared.size
  require every rank, task in tasks { is_as_declared(task, declared[rank]) and task.release >= now }
  claim backlog(tasks, now + interval) <= released(declared, interval)

  task = tasks.last() else return
  last = tasks.size - 1
  new_backlog_is_released(tasks[..last], declared[..last], now, interval)
  new_work_is_as_declared(task, declared[last], now, now + interval - 1)
}
