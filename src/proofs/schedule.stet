part of schedule

// Each tick goes to the task that's picked, and there is one if any job is ready.
pub proof fn no_tick_is_wasted(schedule: Schedule, now: Int) {
  claim if schedule.pick(now) is some(rank) {
    schedule.picks(rank, now)
      and schedule.after_tick(now) == schedule.with_task(rank, schedule.tasks[rank].after_tick(now))
  } else {
    schedule.after_tick(now) == schedule and every task in schedule.tasks { task.release > now }
  }

  if first_ready(schedule, now, schedule.tasks.size) is some(rank) {
    prove schedule.picks(range_list(0, schedule.tasks.size)[rank], now)
  }
}

spec fn first_ready(schedule: Schedule, now: Int, count: Int) -> Int? {
  require 0 <= count <= schedule.tasks.size
  claim if result is some(rank) {
    Schedule { ..schedule, tasks: schedule.tasks[..count] }.picks(rank, now)
  } else {
    every task in schedule.tasks[..count] { task.release > now }
  }

  if count == 0 { return none }
  rival = first_ready(schedule, now, count - 1)
  last = schedule.tasks[count - 1]
  if last.release > now { return rival }
  if rival is some(rank) and schedule.urgency(schedule.tasks[rank]) <= schedule.urgency(last) {
    return rival
  }

  count - 1
}

// Many ticks can be taken at once, as long as no job is released or finishes among them.

proof fn picked_task_runs(schedule: Schedule, rank: Int, now: Int) {
  require schedule.picks(rank, now)
  claim schedule.after_tick(now) == schedule.with_task(rank, schedule.tasks[rank].after_tick(now))
}

pub proof fn idling_changes_nothing(schedule: Schedule, start: Int, end: Int) {
  require every task in schedule.tasks { task.release >= end }
  claim schedule.after_grant(start, end) == schedule
  decreases end - start

  if end <= start { return }
  idling_changes_nothing(schedule, start, end - 1)
}

pub spec fn Progress.after_burst(self, start: Int, end: Int) -> Progress {
  if @left > end - start {
    Progress { ..self, left: @left - (end - start) }
  } else {
    @after_job(end)
  }
}

pub proof fn picked_task_keeps_running(schedule: Schedule, rank: Int, start: Int, end: Int) {
  require schedule.picks(rank, start), start < end <= start + schedule.tasks[rank].left
  require every task in schedule.tasks { task.release <= start or task.release >= end }
  claim schedule.after_grant(start, end)
    == schedule.with_task(rank, schedule.tasks[rank].after_burst(start, end))
  decreases end - start

  if end > start + 1 { picked_task_keeps_running(schedule, rank, start, end - 1) }
  picked_task_runs(schedule.after_grant(start, end - 1), rank, end - 1)
}

pub proof fn grants_join(schedule: Schedule, start: Int, middle: Int, end: Int) {
  require start <= middle <= end
  claim schedule.after_grant(start, middle).after_grant(middle, end)
    == schedule.after_grant(start, end)
  decreases end - middle

  if middle < end { grants_join(schedule, start, middle, end - 1) }
}

// Adds one slot's ticks to a run.
pub proof fn slot_continues(
  first: Schedule,
  start: Int,
  before: [Bool],
  grants: [Bool],
  is_granted: Bool,
) {
  require start <= before.size, before.is_prefix_of(grants)
  require every tick in before.size..grants.size { grants[tick] == is_granted }

  spec so_far = first.resumed(before, start)
  claim first.resumed(grants, start)
    == if is_granted { so_far.after_grant(before.size, grants.size) } else { so_far }

  decreases grants.size

  if grants.size > before.size {
    slot_continues(first, start, before, grants[..grants.size - 1], is_granted)
  }
}
