// What a subsystem's scheduler has to do, stated a tick at a time. Only claims use this.
import ./supply { PositiveTicks }

part proofs/schedule

// How far a task has got. Its oldest unfinished job comes at `release`, and needs `left` more
// ticks.
pub spec data Progress {
  period: PositiveTicks,
  deadline: PositiveTicks,
  cost: Int,
  release: Int,
  left: Int,
  finished: Int = 0,
  late: Int = 0,
  worst_response: Int = 0,
}

// The task runs for the tick that starts at `now`.
pub spec fn Progress.after_tick(self, now: Int) -> Progress {
  if @left > 1 { Progress { ..self, left: @left - 1 } } else { @after_job(now + 1) }
}

pub spec fn Progress.after_job(self, end: Int) -> Progress {
  Progress {
    ..self,
    release: @release + @period,
    left: @cost,
    finished: @finished + 1,
    late: if end > @release + @deadline { @late + 1 } else { @late },
    worst_response: max(@worst_response, end - @release),
  }
}

// The unfinished jobs that are released by this time.
pub spec fn Progress.jobs_by(self, time: Int) -> Int {
  if time < @release { 0 } else { (time - @release) / @period + 1 }
}

// The jobs that finished late, and those that are due but unfinished.
pub spec fn Progress.missed(self, now: Int) -> Int { @late + @jobs_by(now - @deadline) }

// Its tasks are in order of rank.
pub spec data Schedule { is_edf: Bool, tasks: List<Progress> }

pub spec fn Schedule.urgency(self, task: Progress) -> Int {
  if @is_edf { task.release + task.deadline } else { 0 }
}

// Whether this task has a job ready, and none that does has an earlier deadline under EDF, or else
// a better rank.
pub spec fn Schedule.picks(self, rank: Int, now: Int) -> Bool {
  0 <= rank < @tasks.size and @tasks[rank].release <= now and every at, other in @tasks {
    other.release > now
      or @urgency(@tasks[rank]) < @urgency(other)
      or (@urgency(@tasks[rank]) == @urgency(other) and rank <= at)
  }
}

pub spec fn Schedule.pick(self, now: Int) -> Int? {
  range_list(0, @tasks.size).find_where(rank => @picks(rank, now))
}

// The subsystem is granted the tick that starts at `now`.
pub spec fn Schedule.after_tick(self, now: Int) -> Schedule {
  opaque
  rank = @pick(now) else return self
  @with_task(rank, @tasks[rank].after_tick(now))
}

pub spec fn Schedule.with_task(self, rank: Int, task: Progress) -> Schedule {
  require 0 <= rank < @tasks.size

  Schedule { ..self, tasks: @tasks.with_item_at(rank, task) }
}

// It's granted every tick from `start` up to `end`.
pub spec fn Schedule.after_grant(self, start: Int, end: Int) -> Schedule {
  decreases end - start

  if end <= start { self } else { @after_grant(start, end - 1).after_tick(end - 1) }
}

// `grants` says whether it's granted each tick, from the start of a run.
pub spec fn Schedule.after(self, grants: [Bool]) -> Schedule { @resumed(grants, 0) }

// The same, for a schedule that has already reached the time `start`.
pub spec fn Schedule.resumed(self, grants: [Bool], start: Int) -> Schedule {
  last = grants.size - 1
  if last < max(start, 0) { return self }
  before = @resumed(grants[..last], start)
  if grants[last] { before.after_tick(last) } else { before }
}
