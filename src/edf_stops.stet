// When the EDF test stops. `next_step` decides that before each window, and asks in this order:
// 1. Is it settled, so that no longer interval can fail? Then the supply passes.
// 2. Has it reached its cutoff? A quick test has one, and so has the search for where a supply
//    fails, if that's sure to fail at the hyperperiod. Any other test has none.
// 3. Has it gone far, though no interval that fits in 64 bits would settle it? Then it can't be
//    decided.
part of edf

const max_interval = 1 << 60

// A test has gone far after this many of the longest task's periods. Even one that would never
// settle goes that far, since a shortfall on the way gives an exact answer.
const far_long_periods = 4096

// A supply that falls behind the load is followed for at most this many of the shortest task's
// periods. It's sure to fail, and a vast interval tells its team nothing.
const lagging_short_periods = 1_000_000

// Tasks that overload a whole processor are followed for about this many of the shortest task's
// periods. That's fewer, since short tasks that fill the processor leave no slack to skip by.
const overload_short_periods = 4096

// A round is the time that one job of every task takes to come in, at their average load. The walk
// takes about two steps for each, so this many take only a moment.
const quick_rounds = 100_000

// A test is cut off after the first window that reaches `soonest`, and no window passes `latest`.
pub type Cutoff { soonest: Int, latest: Int = max_interval }
  claim @latest > 0

type Step = settled | cut_off | undecidable | window(end: Int)

// What to do, now that every interval up to `checked` has passed.
fn next_step(workload: Workload, supply: Supply, checked: Int, cutoff: Cutoff?) -> Step {
  proved require covers(workload.tasks, supply, 0, checked)
  claim match result {
    :settled => passes(workload.tasks, supply.period, supply.budget)
    :cut_off => cutoff is some(given) and checked >= given.soonest
    :undecidable => true
    :window(end) => end > 0 and if cutoff is some(given) { end <= given.latest }
  }

  tasks = workload.tasks
  if is_settled(workload, supply, checked) { return :settled }
  if cutoff is some(given) and checked >= given.soonest { return :cut_off }
  has_gone_far = tasks.all(task => checked >= far_long_periods * task.period)
  if has_gone_far and not is_settled(workload, supply, max_interval) { return :undecidable }
  end = if checked > 0 { 2 * checked } else { first_deadline(tasks) }
  :window(min(end, cutoff?.latest else max_interval))
}

fn first_deadline(tasks: [Task]) -> Int {
  tasks.min_by(task => task.deadline)?.deadline else panic("there are tasks")
}

// How far a test can go in a moment. Counting rounds, and not seconds, gives the same plan on any
// machine.
pub fn quick_cutoff(workload: Workload) -> Cutoff {
  costs = workload.tasks.sum(task => i128(task.cost))
  load = workload.sustaining_budget(max_ticks) else panic("the load fits the processor")
  Cutoff { soonest: Int(min(quick_rounds * (costs * max_ticks / load), max_interval)) }
}

// When to name the hyperperiod, and look no further for a shorter interval that fails. Returns none
// if the supply keeps up with the load, since the hyperperiod may then pass.
fn hyperperiod_cutoff(workload: Workload, short: Supply) -> Cutoff? {
  proved require not workload.tasks.is_empty()
  claim if result is some(cutoff) {
    not is_covered(workload.tasks, short.period, short.budget, workload.hyperperiod.value())
      and if covers(workload.tasks, short, 0, cutoff.soonest) {
        nothing_fails_soon(workload, short)
      }
  }

  claim if is_behind(workload, short) {
    result is some(cutoff)
      and every task in workload.tasks { cutoff.latest <= 1_000_000 * task.period }
  }

  proof hyperperiod_fails(workload, short)
  periods = workload.tasks.map(task => task.period)
  shortest = periods.min() else panic("there are tasks")
  longest = periods.max() else panic("there are tasks")
  sustaining = workload.sustaining_budget(short.period)
    else return Cutoff { soonest: overload_short_periods * shortest }
  if short.budget >= sustaining { return none }
  latest = lagging_short_periods * shortest
  Cutoff { soonest: min(far_long_periods * longest, latest), latest }
}

// Whether every interval passes, given that those up to `checked` do.
fn is_settled(workload: Workload, supply: Supply, checked: Int) -> Bool {
  claim if result and covers(workload.tasks, supply, 0, checked) {
    passes(workload.tasks, supply.period, supply.budget)
  }

  proof ways_to_settle(workload, supply, checked)
  if workload.hyperperiod.to_int() is some(hyperperiod) and hyperperiod <= checked { return true }
  blocked = find_longest_delay(workload.tasks, beyond: checked)
  if supply.gap() == 0
      and blocked == 0
      and workload.tasks.all(task => task.deadline == task.period) {
    return workload.fits_processor()
  }

  checked > 2 * supply.gap() and has_pulled_ahead(workload.tasks, blocked, supply, checked)
}

// Whether a straight line below the supply has crossed one above the demand. They don't cross
// again.
fn has_pulled_ahead(tasks: [Task], blocked: Ticks, supply: Supply, interval: Int) -> Bool {
  proved require blocked == longest_delay_beyond(tasks, interval)
  claim result == lines_have_crossed(tasks, supply, interval)

  var ceiling = i128(blocked)
  for task in tasks {
    scaled = i128(interval + task.period - task.deadline) * task.cost
    ceiling += (scaled + task.period - 1) / task.period
  }

  ceiling * supply.period <= i128(interval - 2 * supply.gap()) * supply.budget
}
