// The supply test for tasks that are scheduled by the earliest deadline first.
//
// Intervals are tested in windows that double, until it's clear that no longer one can fail. Each
// window is walked backward, since one deadline with time to spare vouches for many before it.
import ./supply {
  Supply, Ticks, larger_supplies_more, least_budget_for, longer_supplies_more, max_ticks,
  worst_supply,
}
import ./workload {
  Bottleneck, Task, Workload, find_longest_delay, is_common_multiple, longest_delay_beyond,
  never_outruns_processor, work_in,
}

part proofs/edf

// The work that can be both released and due within an interval.
pub spec fn due(tasks: [Task], interval: Int) -> Int {
  tasks.sum(task => (interval + task.period - task.deadline) / task.period * task.cost)
}

// How long that work can be held up by a task that has more time.
pub spec fn blocking(tasks: [Task], interval: Int) -> Int {
  if due(tasks, interval) == 0 { 0 } else { longest_delay_beyond(tasks, interval) }
}

// This never falls as the interval grows, since a task that stops blocking has a whole job due.
pub spec fn needed(tasks: [Task], interval: Int) -> Int {
  due(tasks, interval) + blocking(tasks, interval)
}

pub spec fn is_covered(tasks: [Task], period: Int, budget: Int, interval: Int) -> Bool {
  interval <= 0 or needed(tasks, interval) <= worst_supply(period, budget, interval)
}

// Unlike an Int, this may be as long as any hyperperiod.
pub spec data Length { ticks: Int }

pub spec fn passes(tasks: [Task], period: Int, budget: Int) -> Bool {
  every length: Length { is_covered(tasks, period, budget, length.ticks) }
}

// Whether `found` names the shortest interval that fails with `short`, and the heaviest task that's
// due at its end. Or else the hyperperiod fails, and it names that and the heaviest task of all.
// A supply that falls behind the load is never followed past a million of the shortest periods.
pub spec fn fails_at(workload: Workload, short: Supply, found: Bottleneck) -> Bool {
  tasks = workload.tasks
  match found.interval {
    :ticks(length, work) => work == needed(tasks, length)
      and found.blocking == blocking(tasks, length)
      and is_first_shortfall(tasks, short, length)
      and is_heaviest(tasks.filter(task => is_due_at(task, length)), found.task)
      and if is_behind(workload, short) {
        every task in tasks { length <= 1_000_000 * task.period }
      }
    :hyperperiod => not is_covered(tasks, short.period, short.budget, workload.hyperperiod.value())
      and found.blocking == 0
      and is_heaviest(tasks, found.task)
      and nothing_fails_soon(workload, short)
  }
}

// Whether the supply falls behind a load that a whole processor could carry.
spec fn is_behind(workload: Workload, short: Supply) -> Bool {
  work = workload.work.value()
  hyperperiod = workload.hyperperiod.value()
  work <= hyperperiod and short.gap() > 0 and short.budget * hyperperiod <= work * short.period
}

// Whether nothing fails within a million of the shortest periods or 4096 of the longest, if the
// supply is behind, or within 4096 of the shortest, if the tasks overload a whole processor.
spec fn nothing_fails_soon(workload: Workload, short: Supply) -> Bool {
  tasks = workload.tasks
  if is_behind(workload, short) {
    (any task in tasks { covers(tasks, short, 0, 1_000_000 * task.period) })
      or every task in tasks { covers(tasks, short, 0, 4096 * task.period) }
  } else {
    workload.work.value() > workload.hyperperiod.value()
      and any task in tasks { covers(tasks, short, 0, 4096 * task.period) }
  }
}

spec fn is_first_shortfall(tasks: [Task], short: Supply, length: Int) -> Bool {
  not is_covered(tasks, short.period, short.budget, length)
    and every shorter in 1..length { is_covered(tasks, short.period, short.budget, shorter) }
}

spec fn is_due_at(task: Task, time: Int) -> Bool {
  time >= task.deadline and (time - task.deadline) % task.period == 0
}

spec fn is_heaviest(tasks: [Task], name: Str) -> Bool {
  any task in tasks {
    task.name == name
      and every other in tasks { other.cost * task.period <= task.cost * other.period }
  }
}

// The supply is so close to the load that the answer depends on intervals too long for 64 bits, or
// longer than the caller would have tested.
pub data Undecided { supply: Supply }

const max_interval = 1 << 60
const far_periods = 4096
const lagging_periods = 1_000_000
const quick_rounds = 100_000

// Raises the budget of `floor` just until it passes. Returns none if even the whole period fails.
// It gives up once it has tested every interval up to `reach`.
pub fn least_supply(workload: Workload, floor: Supply, reach: Int = max_interval) -> Supply? {
  require not workload.tasks.is_empty()
  claim if succeeds and result is some(found) {
    found.period == floor.period
      and passes(workload.tasks, floor.period, found.budget)
      and (found == floor or not passes(workload.tasks, floor.period, found.budget - 1))
  }

  claim if succeeds and result is none { not passes(workload.tasks, floor.period, floor.period) }

  tasks = workload.tasks
  period = floor.period
  sustaining = workload.sustaining_budget(period) else {
    proof overload_fails(workload, period)
    return none
  }

  proof falls_behind(workload, period, sustaining - 1)
  var least = Supply { period, budget: max(floor.budget, sustaining) }
  var checked = 0
  while not is_settled(workload, least, checked) {
    // The budget only rises past one that fails, and what has passed still passes afterward.
    invariant covers(tasks, least, 0, checked)
      and (least == floor or not passes(tasks, period, least.budget - 1))

    if checked >= reach { fail Undecided { supply: least } }
    end = window_end(workload, least, checked)
    least = try raise_for(tasks, least, checked, end)
    checked = end
  }

  least
}

// How far a test can go in a moment. A round is the time that one job of every task takes to come
// in, at their average load, and the walk takes about two steps for each. Counting those, and not
// seconds, gives the same plan on any machine.
pub fn quick_reach(workload: Workload) -> Int {
  costs = workload.tasks.sum(task => i128(task.cost))
  load = workload.sustaining_budget(max_ticks) else panic("the load fits the processor")
  Int(min(quick_rounds * (costs * max_ticks / load), max_interval))
}

// Raises the budget of `floor` just until it covers the next window too.
fn raise_for(tasks: [Task], floor: Supply, checked: Int, end: Int) -> Supply? {
  require checked >= 0
  proved require covers(tasks, floor, 0, checked)
  claim if result is some(found) {
    found.period == floor.period
      and covers(tasks, found, 0, end)
      and (found == floor or not passes(tasks, floor.period, found.budget - 1))
  } else {
    not passes(tasks, floor.period, floor.period)
  }

  period = floor.period
  var least = floor, unchecked = end
  while last_shortfall(tasks, least, checked, unchecked) is some(interval) {
    raised = Supply {
      period,
      budget: try least_budget_for(period, demand(tasks, interval), interval),
    }

    proof raising_covers(tasks, least, raised, checked, interval, unchecked, end)
    (least, unchecked) = (raised, interval)
  }

  least
}

// Returns the shortest interval that fails with `short`, if any does. A supply that only just falls
// behind the load may take ages to fail, and for that this returns the hyperperiod, where it must.
pub fn bottleneck(workload: Workload, short: Supply) -> Bottleneck? {
  proved require not workload.tasks.is_empty()
  claim if succeeds {
    (result is none) == passes(workload.tasks, short.period, short.budget)
  }

  claim if succeeds and result is some(found) { fails_at(workload, short, found) }

  tasks = workload.tasks
  limit = longest_to_name(workload, short)
  var checked = 0
  while not is_settled(workload, short, checked) {
    if is_left_to_hyperperiod(workload, short, checked) {
      return Bottleneck { task: heaviest(tasks), interval: :hyperperiod }
    }

    end = min(window_end(workload, short, checked), limit)
    if first_shortfall(tasks, short, checked, end) is some(length) {
      return Bottleneck {
        task: heaviest(due_at(tasks, length)),
        interval: :ticks(length, demand(tasks, length)),
        blocking: find_longest_delay(tasks, beyond: length),
      }
    }

    checked = end
  }

  none
}

// A supply that falls behind the load is sure to fail, and a vast interval tells its team nothing.
fn longest_to_name(workload: Workload, short: Supply) -> Int {
  claim result > 0
  claim if is_behind(workload, short) {
    every task in workload.tasks { result <= 1_000_000 * task.period }
  }

  sustaining = workload.sustaining_budget(short.period) else return max_interval
  if short.budget >= sustaining { return max_interval }
  workload.tasks.map(task => lagging_periods * task.period).min() else max_interval
}

// Whether the supply falls behind the load, and the search for a shortfall has gone on long enough.
// In an overload that's sooner, since short tasks that fill the processor leave no slack to skip
// by.
fn is_left_to_hyperperiod(workload: Workload, short: Supply, checked: Int) -> Bool {
  claim if result and not workload.tasks.is_empty() {
    not is_covered(workload.tasks, short.period, short.budget, workload.hyperperiod.value())
  }

  claim if result and not workload.tasks.is_empty() and covers(workload.tasks, short, 0, checked) {
    nothing_fails_soon(workload, short)
  }

  proof hyperperiod_fails(workload, short)
  sustaining = workload.sustaining_budget(short.period)
    else return workload.tasks.any(task => checked >= far_periods * task.period)
  short.budget < sustaining
    and (is_far(workload.tasks, checked) or checked >= longest_to_name(workload, short))
}

fn due_at(tasks: [Task], time: Int) -> List<Task> {
  proved require time > 0
  claim result == tasks.filter(task => is_due_at(task, time))

  tasks.filter(task => since_deadline(task, time) == 0)
}

// The name of the first task with the largest share of the processor.
fn heaviest(tasks: [Task]) -> Text {
  claim is_heaviest(tasks, result)

  var top = 0
  for at, task in tasks {
    invariant 0 <= top <= at and (top == 0 or top < at) and every other in tasks[..at] {
      other.cost * tasks[top].period <= tasks[top].cost * other.period
    }

    if i128(task.cost) * tasks[top].period > i128(tasks[top].cost) * task.period { top = at }
  }

  tasks[top].name
}

// Returns where the window after `checked` ends. A search that would never settle still goes far
// before it fails, since a shortfall on the way gives an exact answer.
fn window_end(workload: Workload, supply: Supply, checked: Int) -> Int {
  claim if succeeds { result > 0 }

  if is_far(workload.tasks, checked) and not is_settled(workload, supply, max_interval) {
    fail Undecided { supply }
  }

  if checked > 0 { return min(2 * checked, max_interval) }
  workload.tasks.map(task => task.deadline).min() else max_interval
}

fn is_far(tasks: [Task], interval: Int) -> Bool {
  tasks.all(task => interval >= far_periods * task.period)
}

// Returns the first deadline that fails, of those above `checked` and up to `end`.
fn first_shortfall(tasks: [Task], supply: Supply, checked: Int, end: Int) -> Int? {
  require checked >= 0
  proved require covers(tasks, supply, 0, checked)
  claim if result is some(found) {
    found <= end and is_first_shortfall(tasks, supply, found)
  } else {
    covers(tasks, supply, 0, end)
  }

  var passing = checked, failing = try last_shortfall(tasks, supply, checked, end)
  while failing - passing > 1 {
    middle = (passing + failing) / 2
    if last_shortfall(tasks, supply, passing, middle) is some(interval) {
      failing = interval
    } else {
      passing = middle
    }
  }

  failing
}

// Returns the last deadline that fails, of those above `checked` and up to `end`.
fn last_shortfall(tasks: [Task], supply: Supply, checked: Int, end: Int) -> Int? {
  require checked >= 0
  claim if result is some(found) {
    found <= end and is_last_shortfall(tasks, supply, found, end)
  } else {
    covers(tasks, supply, checked, end)
  }

  may_block = find_longest_delay(tasks, beyond: checked) > 0
  var interval = end
  while interval > checked {
    work = if may_block { demand(tasks, interval) } else { work_due(tasks, interval) }
    supplied_by = (if work == 0 { 1 } else { supply.time_for(work, interval) }) else {
      deadline = last_deadline(tasks, interval)
      proof shortfall_starts_at(tasks, supply, deadline, interval, end)
      return deadline
    }

    proof vouches_for(tasks, supply, supplied_by, interval)
    interval = supplied_by - 1
  }

  none
}

// Whether every interval passes, given that those up to `checked` do.
fn is_settled(workload: Workload, supply: Supply, checked: Int) -> Bool {
  claim if result and covers(workload.tasks, supply, 0, checked) {
    passes(workload.tasks, supply.period, supply.budget)
  }

  proof ways_to_settle(workload, supply, checked)
  if workload.hyperperiod.to_int() is some(hyperperiod) and hyperperiod <= checked { return true }
  blocked = find_longest_delay(workload.tasks, beyond: checked)
  if supply.gap() == 0
      and blocked == 0
      and workload.tasks.all(task => task.deadline == task.period) {
    return workload.fits_processor()
  }

  checked > 2 * supply.gap() and has_pulled_ahead(workload.tasks, blocked, supply, checked)
}

// Whether a straight line below the supply has crossed one above the demand. They don't cross
// again.
fn has_pulled_ahead(tasks: [Task], blocked: Ticks, supply: Supply, interval: Int) -> Bool {
  proved require blocked == longest_delay_beyond(tasks, interval)
  claim result == lines_have_crossed(tasks, supply, interval)

  var ceiling = i128(blocked)
  for task in tasks {
    scaled = i128(interval + task.period - task.deadline) * task.cost
    ceiling += (scaled + task.period - 1) / task.period
  }

  ceiling * supply.period <= i128(interval - 2 * supply.gap()) * supply.budget
}

fn demand(tasks: [Task], interval: Int) -> i128 {
  require 0 <= interval <= max_interval
  claim result == needed(tasks, interval)
  claim never panics

  work = work_due(tasks, interval)
  if work == 0 { 0 } else { work + find_longest_delay(tasks, beyond: interval) }
}

fn work_due(tasks: [Task], interval: Int) -> i128 {
  require 0 <= interval <= max_interval
  claim result == due(tasks, interval), 0 <= result <= tasks.size * 2 * max_interval
  claim never panics

  var total = i128(0)
  for task in tasks {
    jobs = (interval + task.period - task.deadline) / task.period
    total += jobs * task.cost
  }

  total
}

// The last deadline in the interval, or 0 if it has none.
fn last_deadline(tasks: [Task], interval: Int) -> Int {
  require interval >= 0
  claim 0 <= result <= interval and needed(tasks, result) == needed(tasks, interval)

  var last = 0
  for at, task in tasks {
    invariant 0 <= last <= interval and has_no_deadline(tasks[..at], last, interval)

    last = max(last, interval - since_deadline(task, interval))
  }

  last
}

fn since_deadline(task: Task, interval: Int) -> Int {
  (interval + task.period - task.deadline) % task.period
}
