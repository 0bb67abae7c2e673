// A subsystem's own scheduler, which runs its tasks in the slots that the parent grants it.
//
// A late job keeps running, and its task's later jobs wait behind it. So only each task's oldest
// unfinished job is stored, and a backlog takes no memory.
import ./subsystem { Subsystem }
import ./supply { PositiveTicks }

// What a job really takes, whatever its task declared.
pub type ActualCost = Int where it >= 1

pub data TaskRecord { finished: Int = 0, missed: Int = 0, worst_response: Int = 0 }

// A stretch up to `end` in which one task ran, or none was ready.
pub data Burst { end: Int, task: Size? }

type Runner {
  period: PositiveTicks,
  deadline: PositiveTicks,
  cost: ActualCost,
  release: Int,
  left: ActualCost,
  record: TaskRecord = TaskRecord {},
}

// A task in a queue. Ties go to the better rank, which is its position in the subsystem.
type Entry { time: Int, rank: Size }

fn comes_first(a: Entry, b: Entry) -> Bool { (a.time, a.rank) < (b.time, b.rank) }

pub type Child {
  is_edf: Bool,
  runners: List<Runner> = [],
  waiting: Heap<Entry> = Heap(),  // by release
  ready: Heap<Entry> = Heap(),    // by deadline under EDF, and otherwise by rank alone
}

pub fn Child.new(subsystem: Subsystem, costs: [ActualCost]) -> Child {
  require costs.size == subsystem.workload.tasks.size

  var child = Child { is_edf: subsystem.policy == :edf }
  for rank, task in subsystem.workload.tasks {
    cost = costs[rank]
    child.runners.push(Runner {
      period: task.period,
      deadline: task.deadline,
      cost,
      release: task.offset,
      left: cost,
    })

    child.waiting.push(Entry { time: task.offset, rank }, comes_first)
  }

  child
}

// Runs from `start` until a job is released or finishes, or until `limit`.
pub fn Child.run(edit self, start: Int, limit: Int) -> Burst {
  require start < limit
  claim start < result.end <= limit

  var end = limit
  while @waiting.peek() is some(next) {
    if next.time > start {
      end = min(end, next.time)
      break
    }

    due = if @is_edf { next.time + @runners[next.rank].deadline } else { 0 }
    @ready.push(Entry { time: due, rank: next.rank }, comes_first)
    @waiting.pop(comes_first)
  }

  rank = @ready.peek()?.rank else return Burst { end, task: none }
  edit runner = @runners[rank]
  if runner.left > end - start {
    runner.left -= end - start
  } else {
    end = start + runner.left
    runner.finish_job(end)
    @ready.pop(comes_first)
    @waiting.push(Entry { time: runner.release, rank }, comes_first)
  }

  Burst { end, task: rank }
}

fn Runner.finish_job(edit self, now: Int) {
  response = now - @release
  @record.finished += 1
  if response > @deadline { @record.missed += 1 }
  @record.worst_response = max(@record.worst_response, response)
  @release += @period
  @left = @cost
}

// Each task's record, in which unfinished jobs that were due by `now` count as missed.
pub fn Child.records(self, now: Int) -> List<TaskRecord> {
  @runners.map(runner => {
    first_due = runner.release + runner.deadline
    overdue = if first_due <= now { (now - first_due) / runner.period + 1 } else { 0 }
    TaskRecord { ..runner.record, missed: runner.record.missed + overdue }
  })
}
