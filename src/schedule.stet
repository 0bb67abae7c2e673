// What a subsystem's scheduler has to do, stated a tick at a time. Only claims use this.
import ./supply { PositiveTicks }

part proofs/schedule, proofs/schedule_drops

// How far a task has got. Its oldest job that's neither finished nor dropped comes at `release`,
// and needs `left` more ticks. `late` counts the jobs that finished late.
pub spec data Progress {
  period: PositiveTicks,
  deadline: PositiveTicks,
  cost: Int,
  hold: Int,
  after: Int,
  drops_late: Bool,
  release: Int,
  left: Int,
  finished: Int = 0,
  late: Int = 0,
  dropped: Int = 0,
  worst_response: Int = 0,
}

// The length of the job's hold if it has just reached it, or else 0.
pub spec fn Progress.hold_reached(self) -> Int {
  if @cost - @left == @after { @hold } else { 0 }
}

// The task runs for the tick that starts at `now`.
pub spec fn Progress.after_tick(self, now: Int) -> Progress {
  if @left > 1 { Progress { ..self, left: @left - 1 } } else { @after_job(now + 1) }
}

// A job whose hold has taken it past its deadline is still dropped, though it has no work left.
pub spec fn Progress.after_job(self, end: Int) -> Progress {
  if @drops_late and end > @release + @deadline { return @after_drops(1) }
  Progress {
    ..self,
    release: @release + @period,
    left: @cost,
    finished: @finished + 1,
    late: if end > @release + @deadline { @late + 1 } else { @late },
    worst_response: max(@worst_response, end - @release),
  }
}

pub spec fn Progress.after_drops(self, count: Int) -> Progress {
  Progress { ..self, release: @release + count * @period, left: @cost, dropped: @dropped + count }
}

pub spec fn Progress.is_stale(self, now: Int) -> Bool {
  @drops_late and @release + @deadline <= now
}

pub spec fn Progress.without_stale(self, now: Int) -> Progress {
  if @is_stale(now) { @after_drops(@jobs_by(now - @deadline)) } else { self }
}

// The unfinished jobs that are released by this time.
pub spec fn Progress.jobs_by(self, time: Int) -> Int {
  if time < @release { 0 } else { (time - @release) / @period + 1 }
}

// The jobs that finished late or were dropped, and those that are due but unfinished.
pub spec fn Progress.missed(self, now: Int) -> Int { @late + @dropped + @jobs_by(now - @deadline) }

// Its tasks are in order of rank. If a hold has begun, `holder` has `held` ticks left of it.
pub spec data Schedule { is_edf: Bool, tasks: List<Progress>, holder: Int = 0, held: Int = 0 }

pub spec fn Schedule.urgency(self, task: Progress) -> Int {
  if @is_edf { task.release + task.deadline } else { 0 }
}

// Whether this task has a job ready, and none that does has an earlier deadline under EDF, or else
// a better rank.
pub spec fn Schedule.prefers(self, rank: Int, now: Int) -> Bool {
  0 <= rank < @tasks.size and @tasks[rank].release <= now and every at, other in @tasks {
    other.release > now
      or @urgency(@tasks[rank]) < @urgency(other)
      or (@urgency(@tasks[rank]) == @urgency(other) and rank <= at)
  }
}

pub spec fn Schedule.picks(self, rank: Int, now: Int) -> Bool {
  if @held > 0 { 0 <= rank < @tasks.size and rank == @holder } else { @prefers(rank, now) }
}

pub spec fn Schedule.pick(self, now: Int) -> Int? {
  range_list(0, @tasks.size).find_where(rank => @picks(rank, now))
}

// The ticks that the task that's picked is about to hold for.
pub spec fn Schedule.hold_ahead(self, rank: Int) -> Int {
  require 0 <= rank < @tasks.size

  if @held > 0 { @held } else { @tasks[rank].hold_reached() }
}

// Whether the task that's picked has reached a hold that what's left of the budget is too little
// for.
pub spec fn Schedule.waits(self, rank: Int, budget: Int) -> Bool {
  require 0 <= rank < @tasks.size

  @held <= 0 and @tasks[rank].hold_reached() > budget
}

pub spec fn Schedule.is_holding(self, rank: Int) -> Bool { @held > 0 and rank == @holder }

// Drops every job that's stale by `now`, unless it's in the middle of its hold.
pub spec fn Schedule.without_stale(self, now: Int) -> Schedule {
  opaque

  claim result.is_edf == @is_edf, result.holder == @holder, result.held == @held
  claim result.tasks.size == @tasks.size and every rank, task in @tasks {
    result.tasks[rank] == if @is_holding(rank) { task } else { task.without_stale(now) }
  }

  tasks = range_list(0, @tasks.size)
    .map(rank => if @is_holding(rank) { @tasks[rank] } else { @tasks[rank].without_stale(now) })
  Schedule { ..self, tasks }
}

// The subsystem is granted the tick that starts at `now`, with `budget` left in this period. Jobs
// may have gone stale since its last tick, and more may as this one ends.
pub spec fn Schedule.after_tick(self, now: Int, budget: Int) -> Schedule {
  opaque
  @without_stale(now).after_work(now, budget).without_stale(now + 1)
}

// The job that's picked has that tick, unless it waits.
pub spec fn Schedule.after_work(self, now: Int, budget: Int) -> Schedule {
  opaque
  rank = @pick(now) else return self
  if @waits(rank, budget) { return self }
  @with_task(rank, @tasks[rank].after_tick(now), @hold_ahead(rank) - 1)
}

// The task that ran has got this far, and holds on if `held` is above 0.
pub spec fn Schedule.with_task(self, rank: Int, task: Progress, held: Int) -> Schedule {
  require 0 <= rank < @tasks.size

  Schedule {
    is_edf: @is_edf,
    tasks: @tasks.with_item_at(rank, task),
    holder: if held > 0 { rank } else { 0 },
    held: max(held, 0),
  }
}

// It's granted every tick from `start` up to `end`, and has `budget` left at `start`.
pub spec fn Schedule.after_grant(self, start: Int, end: Int, budget: Int) -> Schedule {
  decreases end - start

  if end <= start { return self }
  @after_grant(start, end - 1, budget).after_tick(end - 1, budget - (end - 1 - start))
}

// For each tick from the start of a run, `budgets` has what's left of that period's budget, or 0 if
// the tick isn't granted.
pub spec fn Schedule.after(self, budgets: [Int]) -> Schedule { @resumed(budgets, 0) }

// The same, for a schedule that has already reached the time `start`.
pub spec fn Schedule.resumed(self, budgets: [Int], start: Int) -> Schedule {
  last = budgets.size - 1
  if last < max(start, 0) { return self }
  before = @resumed(budgets[..last], start)
  if budgets[last] > 0 { before.after_tick(last, budgets[last]) } else { before }
}

// Whether it's granted every tick of that run in which a hold has begun and not ended.
pub spec fn Schedule.has_unbroken_holds(self, budgets: [Int], start: Int) -> Bool {
  last = budgets.size - 1
  if last < max(start, 0) { return true }
  @has_unbroken_holds(budgets[..last], start)
    and (budgets[last] > 0 or @resumed(budgets[..last], start).held == 0)
}

// Whether no hold of its can keep others waiting for longer than this.
pub spec fn Schedule.delays_at_most(self, delay: Int) -> Bool {
  0 <= @held <= delay
    and (@held == 0 or 0 <= @holder < @tasks.size)
    and every task in @tasks { task.hold <= delay + 1 }
}

// Only a job of a task that drops its late ones is ever dropped, and never before its deadline.
pub proof fn only_stale_jobs_are_dropped(schedule: Schedule, rank: Int, now: Int, budget: Int) {
  require 0 <= rank < schedule.tasks.size

  spec task = schedule.tasks[rank]
  spec next = schedule.after_tick(now, budget).tasks[rank]
  claim task.drops_late or next.dropped == task.dropped
  claim task.dropped <= next.dropped <= task.dropped + task.jobs_by(now + 1 - task.deadline)

  // A job that isn't due yet is only left behind by getting the last tick of its work.
  claim if next.release > task.release and next.release - task.period + task.deadline > now + 1 {
    schedule.without_stale(now).picks(rank, now)
      and schedule.without_stale(now).tasks[rank].left <= 1
      and next.finished == task.finished + 1
      and next.late == task.late
  }

  tick_by_task(schedule, rank, now, budget)
}

// The only stale job that's ever picked is one whose hold has already begun.
pub proof fn stale_jobs_are_passed_over(schedule: Schedule, rank: Int, now: Int) {
  spec fresh = schedule.without_stale(now)

  require fresh.picks(rank, now), fresh.tasks[rank].is_stale(now)

  claim schedule.is_holding(rank)
}

// Each job that's due in a run is counted once, as on time or as missed. The only others that are
// counted are those that it has already left behind, which it can only do by finishing them.
pub proof fn every_job_counts_once(first: Schedule, rank: Int, budgets: [Int]) {
  require 0 <= rank < first.tasks.size, first.tasks[rank].has_no_record()

  spec task = first.after(budgets).tasks[rank]
  spec due = first.tasks[rank].jobs_by(budgets.size - task.deadline)
  spec on_time = task.finished - task.late
  claim on_time + task.missed(budgets.size) == max(due, task.finished + task.dropped)
  claim on_time >= 0 and 0 <= task.dropped <= task.missed(budgets.size)

  // A task that drops its late jobs never has one count as finished, or in its worst response.
  claim if task.drops_late { task.late == 0 and task.worst_response <= task.deadline }

  run_keeps_count(first, rank, budgets)
}

pub spec fn Progress.has_no_record(self) -> Bool {
  @finished == 0 and @late == 0 and @dropped == 0 and @worst_response == 0
}
