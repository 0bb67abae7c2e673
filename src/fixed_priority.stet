// The supply test for tasks with fixed priorities, which are listed from the highest to the lowest.
import ./supply {
  PositiveTicks, Quota, Supply, Ticks, larger_supplies_more, longer_supplies_more, worst_supply,
}
import ./workload {
  Bottleneck, Task, find_longest_delay, is_common_multiple, longest_delay, work_in,
}

part proofs/fixed_priority

// The work that a task and those above it can release in an interval.
pub spec fn released(tasks: [Task], interval: Int) -> Int {
  tasks.sum(task => (interval + task.period - 1) / task.period * task.cost)
}

// How long a task below this one can hold it up.
pub spec fn blocking(tasks: [Task], rank: Int) -> Int {
  require 0 <= rank < tasks.size

  longest_delay(tasks[rank + 1..])
}

// Whether the supply catches up with both at some time, up to the task's deadline.
pub spec fn meets_deadline(tasks: [Task], rank: Int, period: Int, budget: Int) -> Bool {
  0 <= rank < tasks.size and any interval in 1..=tasks[rank].deadline {
    released(tasks[..rank + 1], interval) + blocking(tasks, rank)
      <= worst_supply(period, budget, interval)
  }
}

pub spec fn passes(tasks: [Task], period: Int, budget: Int) -> Bool {
  every rank in 0..tasks.size { meets_deadline(tasks, rank, period, budget) }
}

// Whether `found` names the highest task that fails with what's left of `whole`, and an interval
// within its deadline whose demand that doesn't cover. If another tick of budget is enough for that
// task, it's enough for that interval.
pub spec fn fails_at(tasks: [Task], whole: Quota, set_aside: Ticks, found: Bottleneck) -> Bool {
  short = whole.less(set_aside)
  raised = max(whole.budget + 1 - set_aside, 0)
  :ticks(length, work) = found.interval else return false
  any rank, task in tasks {
    task.name == found.task
      and not meets_deadline(tasks, rank, short.period, short.budget)
      and (every above in 0..rank { meets_deadline(tasks, above, short.period, short.budget) })
      and 1 <= length <= task.deadline
      and found.blocking == blocking(tasks, rank)
      and work == released(tasks[..rank + 1], length) + found.blocking
      and work > worst_supply(short.period, short.budget, length)
      and if whole.gap() > 0 and meets_deadline(tasks, rank, short.period, raised) {
        work <= worst_supply(short.period, raised, length)
      }
  }
}

// Raises the budget of `floor` just until it passes. Returns none if even the whole period fails.
pub fn least_supply(tasks: [Task], floor: Supply) -> Supply? {
  claim if result is some(found) {
    found.period == floor.period
      and passes(tasks, floor.period, found.budget)
      and (found == floor or not passes(tasks, floor.period, found.budget - 1))
  } else {
    not passes(tasks, floor.period, floor.period)
  }

  period = floor.period
  var least = floor, blocked: Ticks = 0

  // The lowest priorities tend to need the most, and once they have it, the rest pass at one try.
  for rank in reverse 0..tasks.size {
    invariant least.period == period and blocked == longest_delay(tasks[rank..])

    if catch_up_time(tasks, rank, blocked, least) is none {
      raised = try raise_for(tasks, rank, blocked, least)
      prove every done in rank + 1..tasks.size {
        meets_deadline(tasks, done, period, raised.budget)
      } by {
        still_meets_deadline(tasks, done, period, least.budget, raised.budget)
      }

      least = raised
    }

    blocked = max(blocked, tasks[rank].delay())
  }

  least
}

// Returns the least supply that's enough for one task, given one that isn't.
fn raise_for(tasks: [Task], rank: Size, blocked: Ticks, failed: Supply) -> Supply? {
  require rank < tasks.size
  proved require blocked == blocking(tasks, rank)
  proved require not meets_deadline(tasks, rank, failed.period, failed.budget)
  claim if result is some(found) {
    found.period == failed.period
      and found.budget > failed.budget
      and meets_deadline(tasks, rank, failed.period, found.budget)
      and not meets_deadline(tasks, rank, failed.period, found.budget - 1)
  } else {
    not meets_deadline(tasks, rank, failed.period, failed.period)
  }

  var short = failed, enough = Supply { ..failed, budget: failed.period }
  if catch_up_time(tasks, rank, blocked, enough) is none { return none }
  while enough.budget - short.budget > 1 {
    invariant enough.period == failed.period and failed.budget <= short.budget < enough.budget

    middle = Supply { ..failed, budget: (short.budget + enough.budget) / 2 }
    if catch_up_time(tasks, rank, blocked, middle) is none {
      short = middle
    } else {
      enough = middle
    }
  }

  enough
}

// Returns the highest task that fails with what's left of `whole`, if any does. It fails in every
// interval up to its deadline, so this names one that another tick of budget would mend, or else
// the deadline.
pub fn bottleneck(tasks: [Task], whole: Quota, set_aside: Ticks = 0) -> Bottleneck? {
  claim (result is none) == passes(tasks, whole.period, whole.less(set_aside).budget)
  claim if result is some(found) { fails_at(tasks, whole, set_aside, found) }

  short = whole.less(set_aside)
  raised = Quota { ..whole, budget: min(whole.budget + 1, whole.period) }.less(set_aside)
  for rank, task in tasks {
    blocked = find_longest_delay(tasks[rank + 1..])
    if catch_up_time(tasks, rank, blocked, short) is not none { continue }
    var length = task.deadline
    if raised != short and catch_up_time(tasks, rank, blocked, raised) is some(time) {
      // The demand stays the same until the next release, so that's the point that matters.
      length = next_release(tasks[..rank + 1], time, task.deadline)
      proof longer_supplies_more(raised.period, raised.budget, time, length)
    }

    return Bottleneck {
      task: task.name,
      interval: :ticks(length, demand(tasks[..rank + 1], blocked, length)),
      blocking: blocked,
    }
  }

  none
}

// The first release from `time` on, or `limit` if that comes first.
fn next_release(tasks: [Task], time: PositiveTicks, limit: PositiveTicks) -> PositiveTicks {
  proved require time <= limit
  claim time <= result <= limit and released(tasks, result) == released(tasks, time)

  var next = limit
  for at, task in tasks {
    invariant time <= next <= limit and has_no_release(tasks[..at], time, next)

    next = min(next, time.round_up(task.period))
  }

  next
}

// Returns a time, up to the task's deadline, by which the supply covers the demand.
fn catch_up_time(tasks: [Task], rank: Size, blocked: Ticks, supply: Supply) -> PositiveTicks? {
  require rank < tasks.size
  proved require blocked == blocking(tasks, rank)
  claim (result is not none) == meets_deadline(tasks, rank, supply.period, supply.budget)
  claim if result is some(time) {
    time <= tasks[rank].deadline
      and released(tasks[..rank + 1], time) + blocking(tasks, rank)
        <= worst_supply(supply.period, supply.budget, time)
  }

  rivals = tasks[..rank + 1]
  deadline = tasks[rank].deadline
  if demand(rivals, blocked, deadline) <= supply.least_in(deadline) { return deadline }
  if is_outpaced(rivals, supply, deadline) {
    proof never_catches_up(rivals, supply, deadline)
    return none
  }

  // Demand only grows, so skip to the time that it takes to supply the demand so far.
  var time: PositiveTicks = 1
  loop {
    supplied_by = supply.time_for(demand(rivals, blocked, time), deadline) else {
      proof stays_behind(rivals, blocked, supply, time, deadline)
      return none
    }

    if supplied_by <= time {
      proof longer_supplies_more(supply.period, supply.budget, supplied_by, time)
      return time
    }

    proof stays_behind(rivals, blocked, supply, time, supplied_by - 1)
    time = supplied_by
  }
}

// Whether a straight line below the demand is steeper than the supply. Without this, tasks that
// just saturate the supply would be followed a job at a time, all the way to a distant deadline.
fn is_outpaced(tasks: [Task], supply: Supply, deadline: PositiveTicks) -> Bool {
  claim if result {
    demand_line(tasks, deadline) * supply.period > subticks * deadline * supply.budget
  }

  var line = i128(0)
  for task in tasks {
    line += i128(subticks * max(deadline, task.period)) * task.cost / task.period
  }

  line > i128(subticks * deadline) * supply.budget / supply.period
}

// The line is drawn in these parts of a tick, so that rounding can't hide a job of one tick.
const subticks = 1 << 20

fn demand(tasks: [Task], blocked: Ticks, interval: PositiveTicks) -> i128 {
  claim result == released(tasks, interval) + blocked
  claim never panics

  var total = i128(blocked)
  for task in tasks {
    jobs = (interval - 1) / task.period + 1
    total += jobs * task.cost
  }

  total
}
