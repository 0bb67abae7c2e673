// The supply test for tasks that are scheduled by the earliest deadline first.
//
// Intervals are tested in windows that double, until it's clear that no longer one can fail. Each
// window is walked backward, since one deadline with time to spare vouches for many before it.
import ./supply { Supply, least_budget_for, worst_supply }
import ./workload { Task, Workload }

// The work that can be both released and due within an interval.
pub spec fn due(tasks: [Task], interval: Int) -> Int {
  tasks.sum(task => (interval + task.period - task.deadline) / task.period * task.cost)
}

pub spec fn is_covered(tasks: [Task], period: Int, budget: Int, interval: Int) -> Bool {
  interval <= 0 or due(tasks, interval) <= worst_supply(period, budget, interval)
}

// Unlike an Int, this may be as long as any hyperperiod.
pub spec data Length { ticks: Int }

pub spec fn passes(tasks: [Task], period: Int, budget: Int) -> Bool {
  every length: Length { is_covered(tasks, period, budget, length.ticks) }
}

// The supply is so close to the load that the answer depends on intervals too long for 64 bits.
pub data Undecided { supply: Supply }

const max_interval = 1 << 60

// Raises the budget of `floor` just until it passes. Returns none if even the whole period fails.
pub fn least_supply(workload: Workload, floor: Supply) -> Supply? {
  tasks = workload.tasks
  period = floor.period
  var least = Supply { period, budget: max(floor.budget, try workload.sustaining_budget(period)) }
  var checked = 0
  while not is_settled(workload, least, checked) {
    if is_endless(workload, least, checked) { fail Undecided { supply: least } }
    end = window_end(tasks, checked)
    var unchecked = end
    while last_shortfall(tasks, least, checked, unchecked) is some(interval) {
      least.budget = try least_budget_for(period, demand(tasks, interval), interval)
      unchecked = interval
    }

    checked = end
  }

  least
}

fn window_end(tasks: [Task], checked: Int) -> Int {
  if checked > 0 { return min(2 * checked, max_interval) }
  tasks.map(task => task.deadline).min() else max_interval
}

// Returns the last deadline that fails, of those above `checked` and up to `end`.
fn last_shortfall(tasks: [Task], supply: Supply, checked: Int, end: Int) -> Int? {
  var interval = end
  while interval > checked {
    work = demand(tasks, interval)
    if work == 0 { break }
    supplied_by = supply.time_for(work, interval) else return last_deadline(tasks, interval)
    interval = supplied_by - 1
  }

  none
}

// Whether every interval passes, given that those up to `checked` do.
fn is_settled(workload: Workload, supply: Supply, checked: Int) -> Bool {
  if workload.hyperperiod.to_int() is some(hyperperiod) and hyperperiod <= checked { return true }
  if supply.gap() == 0 and workload.tasks.all(task => task.deadline == task.period) {
    return workload.fits_processor()
  }

  checked > 2 * supply.gap() and has_pulled_ahead(workload.tasks, supply, checked)
}

// Whether a straight line below the supply has crossed one above the demand. They don't cross
// again.
fn has_pulled_ahead(tasks: [Task], supply: Supply, interval: Int) -> Bool {
  var ceiling = i128(0)
  for task in tasks {
    scaled = i128(interval + task.period - task.deadline) * task.cost
    ceiling += (scaled + task.period - 1) / task.period
  }

  ceiling * supply.period <= i128(interval - 2 * supply.gap()) * supply.budget
}

// Whether to give up on a search that would never settle. It first gets this many of the longest
// task's periods, since a shortfall that turns up there still gives an exact answer.
fn is_endless(workload: Workload, supply: Supply, checked: Int) -> Bool {
  patience = 1 << 16
  workload.tasks.all(task => checked >= patience * task.period)
    and not is_settled(workload, supply, max_interval)
}

fn demand(tasks: [Task], interval: Int) -> Int {
  claim result == due(tasks, interval)

  var total = 0
  for task in tasks {
    total += (interval + task.period - task.deadline) / task.period * task.cost
  }

  total
}

// The last deadline in the interval, or 0 if it has none.
fn last_deadline(tasks: [Task], interval: Int) -> Int {
  var last = 0
  for task in tasks {
    last = max(last, interval - (interval + task.period - task.deadline) % task.period)
  }

  last
}
