part of deadlines

// Under EDF, the work that's due by any time always fits in the ticks that are available before it.
// While some of that work is ready, every granted tick goes to it. When none is, it's all still to
// be released, and the supply test showed that it fits.

spec fn owed(tasks: [Progress], time: Int) -> Int {
  tasks.sum(task => work_by(task, time - task.deadline))
}

spec fn all_owed_fits(tasks: [Progress], grants: [Bool], now: Int) -> Bool {
  every time: Count {
    time.value < now or owed(tasks, time.value) <= available(grants, now, time.value)
  }
}

proof fn edf_is_on_time(
  first: Schedule,
  declared: [Task],
  supply: Supply,
  grants: [Bool],
  now: Int,
) {
  require first.is_edf, keeps_to(first, declared), is_unstarted(first), 0 <= now <= grants.size
  require edf.passes(declared, supply.period, supply.budget), supply.is_honored(grants)

  spec schedule = first.after(grants[..now])
  claim schedule.is_edf
    and keeps_to(schedule, declared)
    and all_owed_fits(schedule.tasks, grants, now)
    and every task in schedule.tasks { is_on_time(task, now) }

  decreases now

  if now == 0 {
    prove every time: Count {
      if time.value >= 0 {
        owed(first.tasks, time.value) <= available(grants, 0, time.value)
      }
    } by {
      new_owed_fits(first, declared, supply, grants, 0, time.value)
    }

    return
  }

  edf_is_on_time(first, declared, supply, grants, now - 1)
  before = first.after(grants[..now - 1])
  prove schedule == step(before, grants, now - 1)
  prove every time: Count {
    if time.value >= now {
      owed(schedule.tasks, time.value) <= available(grants, now, time.value)
    }
  } by {
    owed_still_fits(before, declared, supply, grants, now - 1, time.value)
  }

  stays_on_time(before, declared, grants, now - 1)
}

proof fn stays_on_time(schedule: Schedule, declared: [Task], grants: [Bool], now: Int) {
  require keeps_to(schedule, declared), 0 <= now < grants.size
  require every task in schedule.tasks { is_on_time(task, now) }
  require owed(step(schedule, grants, now).tasks, now + 1) <= 0
  claim every task in step(schedule, grants, now).tasks { is_on_time(task, now + 1) }
}

// Whether none of the work that's due by `time` was released before `now`.
spec fn is_all_new(tasks: [Progress], now: Int, time: Int) -> Bool {
  every task in tasks { task.release >= now or task.release + task.deadline > time }
}

proof fn owed_still_fits(
  schedule: Schedule,
  declared: [Task],
  supply: Supply,
  grants: [Bool],
  now: Int,
  time: Int,
) {
  require schedule.is_edf, keeps_to(schedule, declared), 0 <= now < grants.size, now < time
  require edf.passes(declared, supply.period, supply.budget), supply.is_honored(grants)
  require owed(schedule.tasks, time) <= available(grants, now, time)
  claim owed(step(schedule, grants, now).tasks, time) <= available(grants, now + 1, time)

  if grants[now] { tick_pays_owed(schedule, now, time) }
  if is_all_new(schedule.tasks, now + 1, time) {
    new_owed_fits(schedule, declared, supply, grants, now + 1, time)
  } else {
    available_splits(grants, now, now + 1, time)
  }
}

proof fn tick_pays_owed(schedule: Schedule, now: Int, time: Int) {
  require schedule.is_edf, every task in schedule.tasks { task.left >= 1 }
  claim owed(schedule.after_tick(now).tasks, time)
    == owed(schedule.tasks, time) - if is_all_new(schedule.tasks, now + 1, time) { 0 } else { 1 }

  no_tick_is_wasted(schedule, now)
  rank = schedule.pick(now) else return
  tick_does_work(schedule.tasks[rank], now, time - schedule.tasks[rank].deadline)
}

proof fn new_owed_fits(
  schedule: Schedule,
  declared: [Task],
  supply: Supply,
  grants: [Bool],
  now: Int,
  time: Int,
) {
  require keeps_to(schedule, declared), 0 <= now <= time, is_all_new(schedule.tasks, now, time)
  require edf.passes(declared, supply.period, supply.budget), supply.is_honored(grants)
  claim owed(schedule.tasks, time) <= available(grants, now, time)

  new_owed_is_due(schedule.tasks, declared, now, time)
}

proof fn new_owed_is_due(tasks: [Progress], declared: [Task], now: Int, time: Int) {
  require now <= time, is_all_new(tasks, now, time), tasks.size == declared.size
  require every rank, task in tasks { is_as_declared(task, declared[rank]) }
  claim owed(tasks, time) <= edf.due(declared, time - now)

  task = tasks.last() else return
  last = tasks.size - 1
  new_owed_is_due(tasks[..last], declared[..last], now, time)
  if task.release >= now {
    new_work_is_as_declared(task, declared[last], now, time - task.deadline)
  }
}
