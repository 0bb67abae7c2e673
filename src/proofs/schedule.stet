part of schedule

// Each tick goes to the task that's picked, unless it waits, and there is one if any job is ready.
pub proof fn no_tick_is_wasted(schedule: Schedule, now: Int, budget: Int) {
  require schedule.held <= 0 or 0 <= schedule.holder < schedule.tasks.size
  claim if schedule.pick(now) is some(rank) {
    schedule.picks(rank, now)
      and schedule.after_work(now, budget) == schedule.after_picking(rank, now, budget)
  } else {
    schedule.after_work(now, budget) == schedule
      and schedule.held <= 0
      and every task in schedule.tasks { task.release > now }
  }

  if schedule.held > 0 {
    prove schedule.picks(range_list(0, schedule.tasks.size)[schedule.holder], now)
  } else if first_ready(schedule, now, schedule.tasks.size) is some(rank) {
    prove schedule.picks(range_list(0, schedule.tasks.size)[rank], now)
  }
}

pub spec fn Schedule.after_picking(self, rank: Int, now: Int, budget: Int) -> Schedule {
  require 0 <= rank < @tasks.size

  if @waits(rank, budget) { return self }
  @with_task(rank, @tasks[rank].after_tick(now), @hold_ahead(rank) - 1)
}

spec fn first_ready(schedule: Schedule, now: Int, count: Int) -> Int? {
  require 0 <= count <= schedule.tasks.size
  claim if result is some(rank) {
    Schedule { ..schedule, tasks: schedule.tasks[..count] }.prefers(rank, now)
  } else {
    every task in schedule.tasks[..count] { task.release > now }
  }

  if count == 0 { return none }
  rival = first_ready(schedule, now, count - 1)
  last = schedule.tasks[count - 1]
  if last.release > now { return rival }
  if rival is some(rank) and schedule.urgency(schedule.tasks[rank]) <= schedule.urgency(last) {
    return rival
  }

  count - 1
}

// It makes no difference how soon a stale job is dropped, as long as it isn't picked.

proof fn drops_join(task: Progress, sooner: Int, later: Int) {
  require sooner <= later
  claim task.without_stale(sooner).without_stale(later) == task.without_stale(later)
  claim task.without_stale(sooner).missed(later) == task.missed(later)
  claim task.without_stale(sooner).release >= task.release
  claim not task.without_stale(sooner).is_stale(sooner)
}

pub proof fn dropping_can_wait(schedule: Schedule, sooner: Int, later: Int) {
  require sooner <= later
  claim schedule.without_stale(sooner).without_stale(later) == schedule.without_stale(later)

  prove every rank, task in schedule.tasks {
    schedule.without_stale(sooner).without_stale(later).tasks[rank]
      == schedule.without_stale(later).tasks[rank]
  } by {
    drops_join(task, sooner, later)
  }
}

pub proof fn dropping_keeps_misses(schedule: Schedule, sooner: Int, later: Int) {
  require sooner <= later
  claim every rank, task in schedule.tasks {
    schedule.without_stale(sooner).tasks[rank].missed(later) == task.missed(later)
  }
}

pub proof fn grants_agree(one: Schedule, other: Schedule, start: Int, end: Int, budget: Int) {
  require one.without_stale(start) == other.without_stale(start), start < end
  claim one.after_grant(start, end, budget) == other.after_grant(start, end, budget)
  decreases end - start

  if end > start + 1 { grants_agree(one, other, start, end - 1, budget) }
}

// Whether it picks this task at `start`, and nothing drops its job before `end`.
pub spec fn Schedule.picks_until(self, rank: Int, start: Int, end: Int) -> Bool {
  @picks(rank, start) and (@held > 0 or not @tasks[rank].is_stale(end - 1))
}

pub proof fn dropping_keeps_pick(schedule: Schedule, rank: Int, now: Int) {
  require schedule.picks_until(rank, now, now + 1)
  claim schedule.without_stale(now).picks(rank, now)
}

// Many ticks can be taken at once, as long as no job is released or finishes among them, no hold
// begins or ends, and the job that's picked isn't dropped.

proof fn picked_task_works(schedule: Schedule, rank: Int, now: Int, budget: Int) {
  require schedule.picks(rank, now)
  claim schedule.after_work(now, budget) == schedule.after_picking(rank, now, budget)
}

proof fn picked_task_runs(schedule: Schedule, rank: Int, now: Int, budget: Int) {
  require schedule.picks_until(rank, now, now + 1)

  spec next = schedule.after_picking(rank, now, budget).without_stale(now + 1)
  claim schedule.after_tick(now, budget) == next
  claim schedule.without_stale(now).after_tick(now, budget) == next

  fresh = schedule.without_stale(now)
  dropping_can_wait(schedule, now, now)
  picked_task_works(fresh, rank, now, budget)
  worked = fresh.after_picking(rank, now, budget).without_stale(now + 1)
  prove every at, task in schedule.tasks { worked.tasks[at] == next.tasks[at] } by {
    drops_join(task, now, now + 1)
  }
}

pub proof fn nothing_is_stale(schedule: Schedule, now: Int) {
  require every task in schedule.tasks { not task.is_stale(now) }
  claim schedule.without_stale(now) == schedule
}

pub proof fn idling_changes_nothing(schedule: Schedule, start: Int, end: Int, budget: Int) {
  require schedule.held == 0, every task in schedule.tasks { task.release >= end }
  claim schedule.after_grant(start, end, budget) == schedule
  decreases end - start

  if end <= start { return }
  idling_changes_nothing(schedule, start, end - 1, budget)
}

pub proof fn waiting_changes_nothing(
  schedule: Schedule,
  rank: Int,
  start: Int,
  end: Int,
  budget: Int,
) {
  require schedule.picks_until(rank, start, end), schedule.waits(rank, budget), start < end
  require every task in schedule.tasks { task.release <= start or task.release >= end }
  claim schedule.after_grant(start, end, budget) == schedule.without_stale(end)
  decreases end - start

  if end > start + 1 {
    waiting_changes_nothing(schedule, rank, start, end - 1, budget)
  }

  picked_task_runs(schedule, rank, end - 1, budget - (end - 1 - start))
}

pub spec fn Progress.after_burst(self, start: Int, end: Int) -> Progress {
  if @left > end - start {
    Progress { ..self, left: @left - (end - start) }
  } else {
    @after_job(end)
  }
}

pub proof fn picked_task_keeps_running(
  schedule: Schedule,
  rank: Int,
  start: Int,
  end: Int,
  budget: Int,
) {
  require schedule.picks_until(rank, start, end), start < end <= start + schedule.tasks[rank].left

  spec job = schedule.tasks[rank]
  spec done = job.cost - job.left

  require schedule.held == 0,
    job.hold == 0 or not (done <= job.after < done + end - start),
    end - start <= budget
  require every task in schedule.tasks { task.release <= start or task.release >= end }

  claim schedule.after_grant(start, end, budget)
    == schedule.with_task(rank, job.after_burst(start, end), 0).without_stale(end)

  decreases end - start

  if end == start + 1 {
    picked_task_runs(schedule, rank, start, budget)
    return
  }

  picked_task_keeps_running(schedule, rank, start, end - 1, budget)
  before = schedule.with_task(rank, job.after_burst(start, end - 1), 0)
  picked_task_runs(before, rank, end - 1, budget - (end - 1 - start))
}

// Whatever is released or falls due meanwhile, a hold gives its job every tick, and counts down
// from its length.
pub proof fn holder_keeps_running(
  schedule: Schedule,
  rank: Int,
  start: Int,
  end: Int,
  budget: Int,
) {
  require schedule.picks_until(rank, start, start + 1), not schedule.waits(rank, budget)

  spec job = schedule.tasks[rank]
  spec hold = schedule.hold_ahead(rank)

  require 0 < end - start <= hold <= job.left

  claim schedule.after_grant(start, end, budget)
    == schedule.with_task(rank, job.after_burst(start, end), hold - (end - start))
      .without_stale(end)

  decreases end - start

  if end == start + 1 {
    picked_task_runs(schedule, rank, start, budget)
    return
  }

  holder_keeps_running(schedule, rank, start, end - 1, budget)
  before = schedule.with_task(rank, job.after_burst(start, end - 1), hold - (end - 1 - start))
  picked_task_runs(before, rank, end - 1, budget - (end - 1 - start))
}

pub proof fn grants_join(schedule: Schedule, start: Int, middle: Int, end: Int, budget: Int) {
  require start <= middle <= end
  claim schedule
      .after_grant(start, middle, budget)
      .after_grant(middle, end, budget - (middle - start))
    == schedule.after_grant(start, end, budget)
  decreases end - middle

  if middle < end { grants_join(schedule, start, middle, end - 1, budget) }
}

// A hold that's left over from a grant is within the subsystem's delay and its budget.
pub proof fn grant_limits_holds(schedule: Schedule, start: Int, end: Int, budget: Int, delay: Int) {
  require schedule.delays_at_most(delay), schedule.held <= budget, 0 <= end - start <= budget

  spec later = schedule.after_grant(start, end, budget)
  claim later.delays_at_most(delay)
    and later.held <= budget - (end - start)
    and (end - start > schedule.held or later.held == schedule.held - (end - start))

  decreases end - start

  if end == start { return }
  grant_limits_holds(schedule, start, end - 1, budget, delay)
  tick_limits_holds(
    schedule.after_grant(start, end - 1, budget),
    end - 1,
    budget - (end - 1 - start),
    delay,
  )
}

proof fn tick_limits_holds(schedule: Schedule, now: Int, budget: Int, delay: Int) {
  require schedule.delays_at_most(delay), schedule.held <= budget, budget >= 1

  spec next = schedule.after_tick(now, budget)
  claim next.delays_at_most(delay)
    and next.held < budget
    and (schedule.held == 0 or next.held == schedule.held - 1)

  fresh = schedule.without_stale(now)
  no_tick_is_wasted(fresh, now, budget)
}

// Adds one slot's ticks to a run. It opens with `budget` left, which is 0 if it isn't granted.
pub proof fn slot_continues(
  first: Schedule,
  start: Int,
  before: [Int],
  budgets: [Int],
  budget: Int,
) {
  require start <= before.size, before.is_prefix_of(budgets)
  require budget == 0 or budget >= budgets.size - before.size
  require every tick in before.size..budgets.size {
    budgets[tick] == max(budget - (tick - before.size), 0)
  }

  spec so_far = first.resumed(before, start)
  claim first.resumed(budgets, start)
    == if budget > 0 { so_far.after_grant(before.size, budgets.size, budget) } else { so_far }

  claim if first.has_unbroken_holds(before, start) and (budget > 0 or so_far.held == 0) {
    first.has_unbroken_holds(budgets, start)
  }

  decreases budgets.size

  if budgets.size > before.size {
    slot_continues(first, start, before, budgets[..budgets.size - 1], budget)
  }
}
