// The supply test for tasks with fixed priorities, which are listed from the highest to the lowest.
import ./supply { PositiveTicks, Supply, worst_supply }
import ./workload { Bottleneck, Task }

// The work that a task and those above it can release in an interval.
pub spec fn released(tasks: [Task], interval: Int) -> Int {
  tasks.sum(task => (interval + task.period - 1) / task.period * task.cost)
}

// Whether the supply catches up with that work at some time, up to the task's deadline.
pub spec fn meets_deadline(tasks: [Task], rank: Int, period: Int, budget: Int) -> Bool {
  0 <= rank < tasks.size and any interval in 1..=tasks[rank].deadline {
    released(tasks[..rank + 1], interval) <= worst_supply(period, budget, interval)
  }
}

pub spec fn passes(tasks: [Task], period: Int, budget: Int) -> Bool {
  every rank in 0..tasks.size { meets_deadline(tasks, rank, period, budget) }
}

// Raises the budget of `floor` just until it passes. Returns none if even the whole period fails.
pub fn least_supply(tasks: [Task], floor: Supply) -> Supply? {
  period = floor.period
  var least = floor

  // The lowest priorities tend to need the most, and once they have it, the rest pass at one try.
  for rank in reverse 0..tasks.size {
    if catch_up_time(tasks, rank, least) is not none { continue }
    var short: Int = least.budget
    least = Supply { period, budget: period }
    if catch_up_time(tasks, rank, least) is none { return none }
    while least.budget - short > 1 {
      middle = Supply { period, budget: (short + least.budget) / 2 }
      if catch_up_time(tasks, rank, middle) is none {
        short = middle.budget
      } else {
        least = middle
      }
    }
  }

  least
}

// Returns the highest task that fails with `short`, if any does. It fails in every interval up to
// its deadline, so this names one that another tick of budget would mend, or else the deadline.
pub fn bottleneck(tasks: [Task], short: Supply) -> Bottleneck? {
  for rank, task in tasks {
    if catch_up_time(tasks, rank, short) is not none { continue }
    var length = task.deadline
    if short.gap() > 0
        and catch_up_time(tasks, rank, Supply { ..short, budget: short.budget + 1 }) is some(time) {
      // The demand stays the same until the next release, so that's the point that matters.
      for above in tasks[..rank] { length = min(length, time.round_up(above.period)) }
    }

    return Bottleneck {
      task: task.name,
      interval: :ticks(length, demand(tasks[..rank + 1], length)),
    }
  }

  none
}

// Returns a time, up to the task's deadline, by which the supply covers the demand.
fn catch_up_time(tasks: [Task], rank: Size, supply: Supply) -> PositiveTicks? {
  require rank < tasks.size

  rivals = tasks[..rank + 1]
  deadline = tasks[rank].deadline
  if demand(rivals, deadline) <= supply.least_in(deadline) { return deadline }

  // Demand only grows, so skip to the time that it takes to supply the demand so far.
  var time: PositiveTicks = 1
  loop {
    supplied_by = try supply.time_for(demand(rivals, time), deadline)
    if supplied_by <= time { return time }
    time = supplied_by
  }
}

fn demand(tasks: [Task], interval: PositiveTicks) -> Int {
  claim result == released(tasks, interval)

  var total = 0
  for task in tasks { total += ((interval - 1) / task.period + 1) * task.cost }
  total
}
