// Task sets for tests, and a plain version of the supply test that looks at every tick. It calls
// nothing of the code that it checks.
import random
import ./workload { Task }

pub fn task(name: Str, cost: Int, period: Int, deadline: Int? = none) -> Task {
  Task { name, cost, period, deadline: deadline else period }
}

// Up to ten tasks, which each take exactly a tenth of the processor, and have a vast hyperperiod.
pub fn coprime_tenths(count: Int) -> List<Task> {
  primes = [10007, 10009, 10037, 10039, 10061, 10067, 10069, 10079, 10091, 10093]
  primes[..count].map(prime => task("p{prime}", prime, 10 * prime))
}

// Tasks on unrelated periods, from `first` on, which share a load of just under `thousandths`.
pub fn spread_tasks(count: Int, first: Int, step: Int, thousandths: Int) -> List<Task> {
  List.filled_by(count, number => {
    period = first + step * number
    task("t{number}", period * thousandths / (1000 * count), period)
  })
}

// At this period, the load of `undecidable_tasks` is too close below a whole tick for the EDF test.
pub const undecidable_period = 134_217_728

pub fn undecidable_tasks() -> List<Task> {
  [
    task("x", 5_022_028_047, 63_264_109_951),
    task("y", 1_481_024_199, 71_728_383_662),
    task("z", 8_564_805_149, 69_709_108_386),
    task("w", 3_038_320_592, 38_234_330_104),
  ]
}

// Draws up to four tasks. Each takes up to a `1 / lightness` share, or a tick if that's more.
pub fn draw_tasks(edit rng: random.Rng, lightness: Int = 3) -> List<Task> {
  var tasks = List<Task>()
  for number in 0..1 + rng.below(4) {
    period = [2, 3, 4, 5, 6, 7, 10, 12][rng.below(8)] * lightness
    cost = 1 + rng.below(period / lightness)
    deadline = if rng.below(2) == 0 { period } else { cost + rng.below(period - cost + 1) }
    tasks.push(Task { name: "t{number}", cost, period, deadline, offset: rng.below(period) })
  }

  tasks
}

// Gives about half of the tasks a hold, anywhere in their jobs.
pub fn with_holds(edit rng: random.Rng, take tasks: List<Task>) -> List<Task> {
  for edit each in tasks {
    if rng.below(2) == 0 { continue }
    hold = 1 + rng.below(each.cost)
    each = Task { ..each, hold, after: rng.below(each.cost - hold + 1) }
  }

  tasks
}

// Has about half of the tasks drop their late jobs.
pub fn with_drops(edit rng: random.Rng, take tasks: List<Task>) -> List<Task> {
  for edit each in tasks {
    if rng.below(2) == 0 { each.late = :drop }
  }

  tasks
}

// Whether the worst supply includes this tick, counting from 1.
fn is_supplied(period: Int, budget: Int, tick: Int) -> Bool {
  blackout = 2 * (period - budget)
  tick > blackout and (tick - blackout - 1) % period < budget
}

// The longest of these tasks' holds, less one.
pub fn most_delay(tasks: [Task]) -> Int {
  tasks.filter(each => each.hold > 0).map(each => each.hold - 1).max() else 0
}

// The first task that isn't done by its deadline, if all start together on the worst supply, just
// after the longest hold below it has begun.
pub fn first_late_task(tasks: [Task], period: Int, budget: Int) -> Text? {
  for rank, candidate in tasks {
    var pending = most_delay(tasks[rank + 1..]), is_done = false
    for tick in 1..=candidate.deadline {
      for rival in tasks[..rank + 1] {
        if (tick - 1) % rival.period == 0 { pending += rival.cost }
      }

      if is_supplied(period, budget, tick) { pending -= 1 }
      if pending == 0 {
        is_done = true
        break
      }
    }

    if not is_done { return candidate.name }
  }

  none
}

pub fn edf_blocking(tasks: [Task], interval: Int) -> Int {
  later = tasks.filter(each => each.deadline > interval)
  if later.size == tasks.size { 0 } else { most_delay(later) }
}

// The shortest interval in which the work that's due, and its blocking, are more than the worst
// supply gives, for drawn tasks.
// Demand and supply each repeat, so if they haven't crossed after two rounds of both, they never
// will.
pub fn first_short_interval(tasks: [Task], period: Int, budget: Int) -> Int? {
  var round = period
  while tasks.any(each => round % each.period != 0) { round += period }
  var balance = 0
  for tick in 1..=2 * round + 2 * period {
    if is_supplied(period, budget, tick) { balance += 1 }
    for each in tasks {
      if tick % each.period == each.deadline % each.period { balance -= each.cost }
    }

    if balance < edf_blocking(tasks, tick) { return tick }
  }

  none
}
