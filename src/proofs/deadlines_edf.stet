part of deadlines

// Under EDF, the work that's due by any time, and the rest of any hold that's in its way, always
// fit in the sure ticks before it. While some of that work is ready, every sure tick goes to one or
// the other. When none is, it's all still to be released, and the supply test showed that it fits.

spec fn owed(tasks: [Progress], time: Int) -> Int {
  tasks.sum(task => work_by(task, time - task.deadline))
}

spec fn owed_or_held(schedule: Schedule, time: Int) -> Int {
  work = owed(schedule.tasks, time)
  holder = schedule.tasks.get(schedule.holder) else return work
  if work > 0 and holder.release + holder.deadline > time { work + schedule.held } else { work }
}

spec fn all_owed_fits(schedule: Schedule, declared: [Task], budgets: [Int], now: Int) -> Bool {
  every time: Count {
    time.value < now
      or owed_or_held(schedule, time.value) <= sure_ticks(declared, budgets, now, time.value)
  }
}

proof fn edf_is_on_time(
  first: Schedule,
  declared: [Task],
  supply: Supply,
  budgets: [Int],
  now: Int,
) {
  require first.is_edf, keeps_to(first, declared), is_unstarted(first), 0 <= now <= budgets.size
  require edf.passes(declared, supply.period, supply.budget), is_supplied(declared, supply, budgets)

  spec schedule = keeping_stale(first, budgets, now)
  claim schedule.is_edf
    and is_sound(schedule, declared, now)
    and all_owed_fits(schedule, declared, budgets, now)
    and every task in schedule.tasks { is_on_time(task, now) }

  decreases now

  if now == 0 {
    prove every time: Count {
      if time.value >= 0 {
        owed_or_held(first, time.value) <= sure_ticks(declared, budgets, 0, time.value)
      }
    } by {
      new_owed_fits(first, declared, supply, budgets, 0, time.value)
    }

    return
  }

  edf_is_on_time(first, declared, supply, budgets, now - 1)
  before = keeping_stale(first, budgets, now - 1)
  prove schedule == step(before, budgets[now - 1], now - 1)
  prove every time: Count {
    if time.value >= now {
      owed_or_held(schedule, time.value) <= sure_ticks(declared, budgets, now, time.value)
    }
  } by {
    owed_still_fits(before, declared, supply, budgets, now - 1, time.value)
  }

  stays_on_time(before, declared, budgets[now - 1], now - 1)
}

proof fn stays_on_time(schedule: Schedule, declared: [Task], budget: Int, now: Int) {
  require is_sound(schedule, declared, now), every task in schedule.tasks { is_on_time(task, now) }
  require owed(step(schedule, budget, now).tasks, now + 1) <= 0
  claim every task in step(schedule, budget, now).tasks { is_on_time(task, now + 1) }
}

// Whether none of the work that's due by `time` was released before `now`.
spec fn is_all_new(tasks: [Progress], now: Int, time: Int) -> Bool {
  every task in tasks { task.release >= now or task.release + task.deadline > time }
}

proof fn owed_still_fits(
  schedule: Schedule,
  declared: [Task],
  supply: Supply,
  budgets: [Int],
  now: Int,
  time: Int,
) {
  require schedule.is_edf, is_sound(schedule, declared, now), 0 <= now < budgets.size, now < time
  require edf.passes(declared, supply.period, supply.budget), is_supplied(declared, supply, budgets)
  require owed_or_held(schedule, time) <= sure_ticks(declared, budgets, now, time)

  spec next = step(schedule, budgets[now], now)
  claim owed_or_held(next, time) <= sure_ticks(declared, budgets, now + 1, time)

  if is_all_new(next.tasks, now + 1, time) {
    new_owed_fits(next, declared, supply, budgets, now + 1, time)
  } else {
    tick_pays_owed(schedule, declared, budgets[now], now, time)
    first_tick_is_sure(declared, budgets, now, time)
  }
}

proof fn tick_pays_owed(schedule: Schedule, declared: [Task], budget: Int, now: Int, time: Int) {
  require schedule.is_edf,
    is_sound(schedule, declared, now),
    not is_all_new(schedule.tasks, now + 1, time)

  spec next = step(schedule, budget, now)
  claim owed_or_held(next, time) <= owed_or_held(schedule, time) - work_is_sure(declared, budget)

  step_is_sound(schedule, declared, budget, now)
  rank = schedule.pick(now) else return
  if budget <= 0 or schedule.waits(rank, budget) { return }
  task = schedule.tasks[rank]
  tick_does_work(task, now, time - task.deadline)
}

proof fn new_owed_fits(
  schedule: Schedule,
  declared: [Task],
  supply: Supply,
  budgets: [Int],
  now: Int,
  time: Int,
) {
  require is_sound(schedule, declared, now), 0 <= now <= time, is_all_new(schedule.tasks, now, time)
  require edf.passes(declared, supply.period, supply.budget), is_supplied(declared, supply, budgets)
  claim owed_or_held(schedule, time) <= sure_ticks(declared, budgets, now, time)

  new_owed_is_due(schedule.tasks, declared, now, time)

  // A holder came before `now` and is due after `time`, so the test counted it as blocking.
  prove schedule.held == 0 or declared[schedule.holder].deadline > time - now
}

proof fn new_owed_is_due(tasks: [Progress], declared: [Task], now: Int, time: Int) {
  require now <= time, is_all_new(tasks, now, time), tasks.size == declared.size
  require every rank, task in tasks { is_as_declared(task, declared[rank]) }
  claim owed(tasks, time) <= edf.due(declared, time - now)

  task = tasks.last() else return
  last = tasks.size - 1
  new_owed_is_due(tasks[..last], declared[..last], now, time)
  if task.release >= now {
    new_work_is_as_declared(task, declared[last], now, time - task.deadline)
  }
}
