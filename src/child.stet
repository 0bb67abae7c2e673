// A subsystem's own scheduler, which runs its tasks in the slots that the parent grants it.
//
// A late job keeps running, and its task's later jobs wait behind it, unless the task drops it. So
// only each task's oldest unfinished job is stored, and a backlog takes no memory. A stale job is
// only taken out of the ready queue when it comes first, since until then it's in nobody's way.
import ./schedule {
  Progress, Schedule, dropping_can_wait, dropping_keeps_misses, dropping_keeps_pick, grants_agree,
  nothing_is_stale, holder_keeps_running, idling_changes_nothing, picked_task_keeps_running,
  waiting_changes_nothing,
}
import ./subsystem { Subsystem }
import ./supply { PositiveTicks, Ticks }

part proofs/child

// What a job really takes, whatever its task declared.
pub type ActualCost = Int where it >= 1

// `missed` counts the jobs that finished late, were dropped, or are due but unfinished.
pub data TaskRecord { finished: Int = 0, missed: Int = 0, worst_response: Int = 0 }

// What the job that's picked does. It waits if there's too little budget left for its hold.
pub type Activity = run | hold | wait

// A stretch up to `end` in which one task was picked, or none was ready.
pub data Burst { end: Int, task: Size?, activity: Activity = :run }

type Runner {
  period: PositiveTicks,
  deadline: PositiveTicks,
  cost: ActualCost,
  hold: Ticks,
  after: Ticks,
  drops_late: Bool,
  release: Int,
  left: ActualCost,
  finished: Int = 0,
  finished_late: Int = 0,
  dropped: Int = 0,
  worst_response: Int = 0,
}

// A task in a queue. Ties go to the better rank, which is its position in the subsystem.
type Entry { time: Int, rank: Size }

fn comes_first(a: Entry, b: Entry) -> Bool { (a.time, a.rank) < (b.time, b.rank) }

pub type Child {
  is_edf: Bool,
  runners: List<Runner> = [],
  upcoming: Heap<Entry> = Heap(),  // by release
  ready: Heap<Entry> = Heap(),     // by deadline under EDF, and otherwise by rank alone
  // The ticks that are left of a hold. No job is readied until then, so the holder stays first.
  pub readonly held: Ticks = 0,
  pub readonly clock: ProofOnly<Int> = proof_only(0),  // when it last ran
}
  claim is_heap(@upcoming.items(), comes_first), is_heap(@ready.items(), comes_first)
  claim are_queued_once(@upcoming.items(), @ready.items(), @runners.size)
  claim are_upcoming(@upcoming.items(), @runners)
  claim are_ready(@ready.items(), @runners, @is_edf, @clock)
  claim every runner in @runners { runner.after + runner.hold <= runner.cost }
  claim @held == 0 or is_first_holding(@ready.items(), @runners, @held)

// Its state, without the queues or the stale jobs that are still in them.
pub spec fn Child.schedule(self) -> Schedule { @stored().without_stale(@clock) }

spec fn Child.stored(self) -> Schedule {
  Schedule {
    is_edf: @is_edf,
    tasks: @runners.map(runner => runner.progress()),
    holder: if @held > 0 and @ready.items().first() is some(first) { first.rank } else { 0 },
    held: @held,
  }
}

spec fn Runner.progress(self) -> Progress {
  Progress {
    period: @period,
    deadline: @deadline,
    cost: @cost,
    hold: @hold,
    after: @after,
    drops_late: @drops_late,
    release: @release,
    left: @left,
    finished: @finished,
    late: @finished_late,
    dropped: @dropped,
    worst_response: @worst_response,
  }
}

// Whether it's this subsystem's scheduler, and hasn't run yet. Its jobs may have any costs.
pub spec fn Child.starts(self, subsystem: Subsystem) -> Bool {
  @clock == 0
    and @held == 0
    and @is_edf == (subsystem.policy == :edf)
    and @runners.size == subsystem.workload.tasks.size
    and every rank, task in subsystem.workload.tasks {
      cost = @runners[rank].cost
      @runners[rank].progress() == Progress {
        period: task.period,
        deadline: task.deadline,
        cost,
        hold: task.hold,
        after: task.after,
        drops_late: task.late == :drop,
        release: task.offset,
        left: cost,
      }
    }
}

pub spec fn Child.costs(self) -> [Int] { @runners.map(runner => Int(runner.cost)) }

pub fn Child.new(subsystem: Subsystem, costs: [ActualCost]) -> Child {
  require costs.size == subsystem.workload.tasks.size
  proved require every rank, task in subsystem.workload.tasks {
    task.after + task.hold <= costs[rank]
  }

  claim result.starts(subsystem), result.costs() == costs

  var child = Child { is_edf: subsystem.policy == :edf }
  for rank, task in subsystem.workload.tasks {
    cost = costs[rank]
    child.runners.push(Runner {
      period: task.period,
      deadline: task.deadline,
      cost,
      hold: task.hold,
      after: task.after,
      drops_late: task.late == :drop,
      release: task.offset,
      left: cost,
    })

    child.upcoming.push(Entry { time: task.offset, rank }, comes_first)
  }

  child
}

// Runs from `start` until a job is released, finishes or goes stale, a hold begins or ends, or
// until `limit`. `budget` is what's left of this period's budget at `start`.
pub fn Child.run(edit self, start: Int, limit: Int, budget: Int) -> Burst {
  require start < limit
  proved require @clock <= start, limit - start <= budget
  claim start < result.end <= limit, @clock == result.end
  claim @schedule() == (old self).schedule().after_grant(start, result.end, budget)
  claim if result.task is some(rank) {
    (old self).schedule().without_stale(start).picks(rank, start)
  } else {
    every task in @schedule().tasks { task.release >= result.end }
  }

  end = if @held > 0 { limit } else { @catch_up(start, limit) }
  spec caught_up = @stored()
  proof dropping_can_wait((old self).stored(), old @clock, start)
  proof if @held == 0 { queues_decide(self, start, end) }
  burst = if @ready.peek() is some(first) {
    proof dropping_keeps_pick(caught_up, first.rank, start)
    @run_first(first.rank, start, end, budget)
  } else {
    proof idling_changes_nothing(caught_up, start, end, budget)
    proof nothing_is_stale(caught_up, end)
    Burst { end, task: none }
  }

  proof grants_agree((old self).schedule(), caught_up, start, burst.end, budget)
  @clock = proof_only(burst.end)
  burst
}

// The first ready job works if it has no hold just ahead. Otherwise it holds if it has begun to or
// has the budget to, and waits if not.
fn Child.run_first(edit self, rank: Size, start: Int, limit: Int, budget: Int) -> Burst {
  proved require @is_first(rank), @stays_first(rank, start, limit), 0 < limit - start <= budget
  spec before = (old self).stored()
  claim start < result.end <= limit, result.task == rank, @clock == old @clock
  claim @stored().without_stale(result.end) == before.after_grant(start, result.end, budget)

  hold = if @held > 0 { @held } else { @runners[rank].hold_reached() }
  if hold == 0 {
    end = start + min(limit - start, @runners[rank].ordinary_ticks())
    proof picked_task_keeps_running(before, rank, start, end, budget)
    @advance(rank, start, end, held: 0)
    Burst { end, task: rank, activity: :run }
  } else if @held > 0 or hold <= budget {
    end = start + min(limit - start, hold)
    proof holder_keeps_running(before, rank, start, end, budget)
    @advance(rank, start, end, held: hold - (end - start))
    Burst { end, task: rank, activity: :hold }
  } else {
    proof waiting_changes_nothing(before, rank, start, limit, budget)
    Burst { end: limit, task: rank, activity: :wait }
  }
}

// Gives the first ready job the ticks from `start` up to `end`, which leave `held` of its hold.
inline fn Child.advance(edit self, rank: Size, start: Int, end: Int, held: Ticks) {
  proved require @is_first(rank), start < end, end - start + held <= @runners[rank].left
  spec before = (old self).stored()
  claim @stored() == before.with_task(rank, before.tasks[rank].after_burst(start, end), held)
  claim @clock == old @clock

  @held = held
  if @runners[rank].left > end - start {
    @runners[rank].left -= end - start
  } else {
    @end_first(rank, end, :finish)
  }
}

// Readies the jobs that are released by `now`, and drops stale ones until the first isn't. Returns
// when the next job is released or the first goes stale, or `limit` if that's sooner.
fn Child.catch_up(edit self, now: Int, limit: Int) -> Int {
  proved require @clock <= now < limit, @held == 0
  claim now < result <= limit, @has_released(result), @clock == now, @held == 0
  claim @stored().without_stale(now) == (old self).stored().without_stale(now)
  claim if @ready.items().first() is some(first) {
    not @runners[first.rank].progress().is_stale(result - 1)
  }

  loop {
    invariant @stored().without_stale(now) == (old self).stored().without_stale(now)

    end = @release_jobs(now, limit)
    rank = @ready.peek()?.rank else return end
    if not @runners[rank].drops_late { return end }
    due = @runners[rank].release + @runners[rank].deadline
    if due > now { return min(end, due) }
    @end_first(rank, now, :drop)
  }
}

// Readies the jobs that are released by `now`. Returns the next release, or `limit` if that's
// sooner.
fn Child.release_jobs(edit self, now: Int, limit: Int) -> Int {
  proved require @clock <= now < limit, @held == 0
  claim now < result <= limit, @has_released(result), @clock == now
  claim @runners == old @runners, @is_edf == old @is_edf, @held == 0

  @clock = proof_only(now)
  while @upcoming.peek() is some(next) {
    if next.time > now {
      proof heap_root_is_minimum(@upcoming.items(), comes_first)
      return min(limit, next.time)
    }

    due = if @is_edf { next.time + @runners[next.rank].deadline } else { 0 }
    @ready.push(Entry { time: due, rank: next.rank }, comes_first)
    @upcoming.pop(comes_first)
  }

  limit
}

// How a job ends. With one that's dropped go any behind it that are stale too.
type Ending = finish | drop

// Ends the first ready job, and queues its task for its next release. It's inlined because a call
// here slows a run by a few percent.
inline fn Child.end_first(edit self, rank: Size, now: Int, ending: Ending) {
  proved require @is_first(rank), @held == 0
  proved require ending == :finish or @runners[rank].progress().is_stale(now)
  spec before = (old self).stored()
  spec task = before.tasks[rank]
  spec next = if ending == :finish { task.after_job(now) } else { task.without_stale(now) }
  claim @stored() == before.with_task(rank, next, 0), @clock == old @clock

  match ending {
    :finish => @runners[rank].finish_job(now)
    :drop => @runners[rank].drop_jobs(@runners[rank].overdue(now))
  }

  @ready.pop(comes_first)
  prove places(@ready.items(), rank) == 0
  prove every entry in @ready.items() { entry.rank != rank }
  @upcoming.push(Entry { time: @runners[rank].release, rank }, comes_first)
}

// The length of the job's hold if that comes next, or else 0. Its place is counted from the job's
// start, so an overrun doesn't move it.
fn Runner.hold_reached(self) -> Ticks {
  if @cost - @left == @after { @hold } else { 0 }
}

// The ticks until the job reaches its hold, or else its end.
fn Runner.ordinary_ticks(self) -> Int {
  done = @cost - @left
  if done < @after { @after - done } else { @left }
}

fn Runner.finish_job(edit self, now: Int) {
  response = now - @release

  // Its deadline fell inside the hold that it ended with, which nothing may cut short.
  if @drops_late and response > @deadline { return @drop_jobs(1) }

  @finished += 1
  if response > @deadline { @finished_late += 1 }
  @worst_response = max(@worst_response, response)
  @release += @period
  @left = @cost
}

fn Runner.drop_jobs(edit self, count: Int) {
  @dropped += count
  @release += count * @period
  @left = @cost
}

// The unfinished jobs that are due by `now`.
fn Runner.overdue(self, now: Int) -> Int {
  first_due = @release + @deadline
  if first_due <= now { (now - first_due) / @period + 1 } else { 0 }
}

pub spec fn are_records_of(records: [TaskRecord], schedule: Schedule, now: Int) -> Bool {
  records.size == schedule.tasks.size and every rank, task in schedule.tasks {
    records[rank].finished == task.finished
      and records[rank].missed == task.missed(now)
      and records[rank].worst_response == task.worst_response
  }
}

pub fn Child.records(self, now: Int) -> List<TaskRecord> {
  proved require @clock <= now
  claim are_records_of(result, @schedule(), now)

  proof dropping_keeps_misses(@stored(), @clock, now)
  @runners.map(runner => TaskRecord {
    finished: runner.finished,
    missed: runner.finished_late + runner.dropped + runner.overdue(now),
    worst_response: runner.worst_response,
  })
}
