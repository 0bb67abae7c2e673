// The supply test for tasks that are scheduled by the earliest deadline first.
//
// Intervals are tested in windows that double, until edf_stops.stet says to stop. Each window is
// walked backward, since one deadline with time to spare vouches for many before it.
import ./supply {
  Count, Supply, Ticks, larger_supplies_more, least_budget_for, longer_supplies_more, max_ticks,
  worst_supply,
}
import ./workload {
  Bottleneck, Task, Workload, find_longest_delay, is_common_multiple, longest_delay_beyond,
  never_outruns_processor, work_in,
}

part edf_stops, proofs/edf

// The work that can be both released and due within an interval.
pub spec fn due(tasks: [Task], interval: Int) -> Int {
  tasks.sum(task => (interval + task.period - task.deadline) / task.period * task.cost)
}

// How long that work can be held up by a task that has more time.
pub spec fn blocking(tasks: [Task], interval: Int) -> Int {
  if due(tasks, interval) == 0 { 0 } else { longest_delay_beyond(tasks, interval) }
}

// This never falls as the interval grows, since a task that stops blocking has a whole job due.
pub spec fn needed(tasks: [Task], interval: Int) -> Int {
  due(tasks, interval) + blocking(tasks, interval)
}

pub spec fn is_covered(tasks: [Task], period: Int, budget: Int, interval: Int) -> Bool {
  interval <= 0 or needed(tasks, interval) <= worst_supply(period, budget, interval)
}

pub spec fn passes(tasks: [Task], period: Int, budget: Int) -> Bool {
  every length: Count { is_covered(tasks, period, budget, length.value) }
}

// Whether `found` names the shortest interval that fails with `short`, and the heaviest task that's
// due at its end. Or else the hyperperiod fails, and it names that and the heaviest task of all.
// A supply that falls behind the load is never followed past a million of the shortest periods.
pub spec fn fails_at(workload: Workload, short: Supply, found: Bottleneck) -> Bool {
  tasks = workload.tasks
  match found.interval {
    :ticks(length, work) => work == needed(tasks, length)
      and found.blocking == blocking(tasks, length)
      and is_first_shortfall(tasks, short, length)
      and is_heaviest(tasks.filter(task => is_due_at(task, length)), found.task)
      and if is_behind(workload, short) {
        every task in tasks { length <= 1_000_000 * task.period }
      }
    :hyperperiod => not is_covered(tasks, short.period, short.budget, workload.hyperperiod.value())
      and found.blocking == 0
      and is_heaviest(tasks, found.task)
      and nothing_fails_soon(workload, short)
  }
}

// Whether the supply falls behind a load that a whole processor could carry.
spec fn is_behind(workload: Workload, short: Supply) -> Bool {
  work = workload.work.value()
  hyperperiod = workload.hyperperiod.value()
  work <= hyperperiod and short.gap() > 0 and short.budget * hyperperiod <= work * short.period
}

// Whether nothing fails within a million of the shortest periods or 4096 of the longest, if the
// supply is behind, or within 4096 of the shortest, if the tasks overload a whole processor.
spec fn nothing_fails_soon(workload: Workload, short: Supply) -> Bool {
  tasks = workload.tasks
  if is_behind(workload, short) {
    (any task in tasks { covers(tasks, short, 0, 1_000_000 * task.period) })
      or every task in tasks { covers(tasks, short, 0, 4096 * task.period) }
  } else {
    workload.work.value() > workload.hyperperiod.value()
      and any task in tasks { covers(tasks, short, 0, 4096 * task.period) }
  }
}

spec fn is_first_shortfall(tasks: [Task], short: Supply, length: Int) -> Bool {
  not is_covered(tasks, short.period, short.budget, length)
    and every shorter in 1..length { is_covered(tasks, short.period, short.budget, shorter) }
}

spec fn is_due_at(task: Task, time: Int) -> Bool {
  time >= task.deadline and (time - task.deadline) % task.period == 0
}

spec fn is_heaviest(tasks: [Task], name: Str) -> Bool {
  any task in tasks {
    task.name == name
      and every other in tasks { other.cost * task.period <= task.cost * other.period }
  }
}

// The supply is so close to the load that the answer depends on intervals too long for 64 bits.
pub data Undecided { supply: Supply }

// Raises the budget of `floor` just until it passes. Returns none if even the whole period fails.
pub fn least_supply(workload: Workload, floor: Supply) -> Supply? {
  require not workload.tasks.is_empty()
  claim if succeeds and result is some(found) { is_least_from(workload.tasks, floor, found) }
  claim if succeeds and result is none { not passes(workload.tasks, floor.period, floor.period) }

  match raise(workload, floor, cutoff: none) {
    :enough(least) => least
    :never_enough => none
    :unsettled(supply) => fail Undecided { supply }
  }
}

// The same, but it also returns none if it has no answer by the cutoff.
pub fn quick_supply(workload: Workload, floor: Supply, cutoff: Cutoff) -> Supply? {
  require not workload.tasks.is_empty()
  claim if result is some(found) { is_least_from(workload.tasks, floor, found) }

  if raise(workload, floor, cutoff) is :enough(least) { least } else { none }
}

// Whether `found` passes at the same period, and is either `floor` or the least that does.
pub spec fn is_least_from(tasks: [Task], floor: Supply, found: Supply) -> Bool {
  found.period == floor.period
    and passes(tasks, floor.period, found.budget)
    and (found == floor or not passes(tasks, floor.period, found.budget - 1))
}

// `unsettled` has the supply that was being tested when the test stopped without an answer.
type Raised = enough(Supply) | never_enough | unsettled(Supply)

fn raise(workload: Workload, floor: Supply, cutoff: Cutoff?) -> Raised {
  proved require not workload.tasks.is_empty()
  claim if result is :enough(found) { is_least_from(workload.tasks, floor, found) }
  claim if result is :never_enough { not passes(workload.tasks, floor.period, floor.period) }

  tasks = workload.tasks
  period = floor.period
  sustaining = workload.sustaining_budget(period) else {
    proof overload_fails(workload, period)
    return :never_enough
  }

  proof falls_behind(workload, period, sustaining - 1)
  var least = Supply { period, budget: max(floor.budget, sustaining) }
  var checked = 0
  loop {
    // The budget only rises past one that fails, and what has passed still passes afterward.
    invariant covers(tasks, least, 0, checked)
      and (least == floor or not passes(tasks, period, least.budget - 1))

    end = match next_step(workload, least, checked, cutoff) {
      :settled => return :enough(least)
      :cut_off | :undecidable => return :unsettled(least)
      :window(next) => next
    }

    least = raise_for(tasks, least, checked, end) else return :never_enough
    checked = end
  }
}

// Raises the budget of `floor` just until it covers the next window too.
fn raise_for(tasks: [Task], floor: Supply, checked: Int, end: Int) -> Supply? {
  require checked >= 0
  proved require covers(tasks, floor, 0, checked)
  claim if result is some(found) {
    found.period == floor.period
      and covers(tasks, found, 0, end)
      and (found == floor or not passes(tasks, floor.period, found.budget - 1))
  } else {
    not passes(tasks, floor.period, floor.period)
  }

  period = floor.period
  var least = floor, unchecked = end
  while last_shortfall(tasks, least, checked, unchecked) is some(interval) {
    raised = Supply {
      period,
      budget: try least_budget_for(period, demand(tasks, interval), interval),
    }

    proof raising_covers(tasks, least, raised, checked, interval, unchecked, end)
    (least, unchecked) = (raised, interval)
  }

  least
}

// Returns the shortest interval that fails with `short`, if any does. A supply that only just falls
// behind the load may take ages to fail, and for that this returns the hyperperiod, where it must.
pub fn bottleneck(workload: Workload, short: Supply) -> Bottleneck? {
  proved require not workload.tasks.is_empty()
  claim if succeeds {
    (result is none) == passes(workload.tasks, short.period, short.budget)
  }

  claim if succeeds and result is some(found) { fails_at(workload, short, found) }

  tasks = workload.tasks
  cutoff = hyperperiod_cutoff(workload, short)
  var checked = 0
  loop {
    end = match next_step(workload, short, checked, cutoff) {
      :settled => return none
      :cut_off => return Bottleneck { task: heaviest(tasks), interval: :hyperperiod }
      :undecidable => fail Undecided { supply: short }
      :window(next) => next
    }

    if first_shortfall(tasks, short, checked, end) is some(length) {
      return Bottleneck {
        task: heaviest(due_at(tasks, length)),
        interval: :ticks(length, demand(tasks, length)),
        blocking: find_longest_delay(tasks, beyond: length),
      }
    }

    checked = end
  }
}

fn due_at(tasks: [Task], time: Int) -> List<Task> {
  proved require time > 0
  claim result == tasks.filter(task => is_due_at(task, time))

  tasks.filter(task => since_deadline(task, time) == 0)
}

// The name of the first task with the largest share of the processor.
fn heaviest(tasks: [Task]) -> Text {
  claim is_heaviest(tasks, result)

  var top = 0
  for at, task in tasks {
    invariant 0 <= top <= at and (top == 0 or top < at) and every other in tasks[..at] {
      other.cost * tasks[top].period <= tasks[top].cost * other.period
    }

    if i128(task.cost) * tasks[top].period > i128(tasks[top].cost) * task.period { top = at }
  }

  tasks[top].name
}

// Returns the first deadline that fails, of those above `checked` and up to `end`.
fn first_shortfall(tasks: [Task], supply: Supply, checked: Int, end: Int) -> Int? {
  require checked >= 0
  proved require covers(tasks, supply, 0, checked)
  claim if result is some(found) {
    found <= end and is_first_shortfall(tasks, supply, found)
  } else {
    covers(tasks, supply, 0, end)
  }

  var passing = checked, failing = try last_shortfall(tasks, supply, checked, end)
  while failing - passing > 1 {
    middle = (passing + failing) / 2
    if last_shortfall(tasks, supply, passing, middle) is some(interval) {
      failing = interval
    } else {
      passing = middle
    }
  }

  failing
}

// Returns the last deadline that fails, of those above `checked` and up to `end`.
fn last_shortfall(tasks: [Task], supply: Supply, checked: Int, end: Int) -> Int? {
  require checked >= 0
  claim if result is some(found) {
    found <= end and is_last_shortfall(tasks, supply, found, end)
  } else {
    covers(tasks, supply, checked, end)
  }

  may_block = find_longest_delay(tasks, beyond: checked) > 0
  var interval = end
  while interval > checked {
    work = if may_block { demand(tasks, interval) } else { work_due(tasks, interval) }
    supplied_by = (if work == 0 { 1 } else { supply.time_for(work, interval) }) else {
      deadline = last_deadline(tasks, interval)
      proof shortfall_starts_at(tasks, supply, deadline, interval, end)
      return deadline
    }

    proof vouches_for(tasks, supply, supplied_by, interval)
    interval = supplied_by - 1
  }

  none
}

fn demand(tasks: [Task], interval: Int) -> i128 {
  require 0 <= interval <= max_interval
  claim result == needed(tasks, interval)
  claim never panics

  work = work_due(tasks, interval)
  if work == 0 { 0 } else { work + find_longest_delay(tasks, beyond: interval) }
}

fn work_due(tasks: [Task], interval: Int) -> i128 {
  require 0 <= interval <= max_interval
  claim result == due(tasks, interval), 0 <= result <= tasks.size * 2 * max_interval
  claim never panics

  var total = i128(0)
  for task in tasks {
    jobs = (interval + task.period - task.deadline) / task.period
    total += jobs * task.cost
  }

  total
}

// The last deadline in the interval, or 0 if it has none.
fn last_deadline(tasks: [Task], interval: Int) -> Int {
  require interval >= 0
  claim 0 <= result <= interval and needed(tasks, result) == needed(tasks, interval)

  var last = 0
  for at, task in tasks {
    invariant 0 <= last <= interval and has_no_deadline(tasks[..at], last, interval)

    last = max(last, interval - since_deadline(task, interval))
  }

  last
}

fn since_deadline(task: Task, interval: Int) -> Int {
  (interval + task.period - task.deadline) % task.period
}
