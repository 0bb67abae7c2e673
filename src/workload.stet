// Periodic tasks, and the load that they put on the processor.
import big { Integer }
import ./supply { PositiveTicks, Ticks, max_ticks }

part proofs/workload

// What becomes of a job that's still unfinished at its deadline.
pub type Late = finish | drop

// From `offset` on, a job is released every `period`, and needs `cost` ticks within `deadline`.
// Nothing may interrupt the `hold` ticks that follow its first `after`. With no hold, both are 0.
pub data Task {
  name: Text,
  cost: PositiveTicks,
  period: PositiveTicks,
  deadline: PositiveTicks,
  offset: Ticks = 0,
  hold: Ticks = 0,
  after: Ticks = 0,
  late: Late = :finish,
} where after + hold <= cost <= deadline <= period

// How long a hold that has just begun can keep others waiting.
pub fn Task.delay(self) -> Ticks {
  claim result == if @hold == 0 { 0 } else { @hold - 1 }

  max(@hold - 1, 0)
}

// The longest delay of the tasks whose deadline is longer than `beyond`, or 0 if there are none.
pub spec fn longest_delay_beyond(tasks: [Task], beyond: Int) -> Int {
  claim 0 <= result < max_ticks
  claim every task in tasks { task.deadline <= beyond or task.delay() <= result }
  claim result == 0 or any task in tasks { task.deadline > beyond and task.delay() == result }

  last = tasks.last() else return 0
  others = longest_delay_beyond(tasks[..tasks.size - 1], beyond)
  if last.deadline > beyond { max(others, last.delay()) } else { others }
}

pub spec fn longest_delay(tasks: [Task]) -> Int { longest_delay_beyond(tasks, 0) }

pub fn find_longest_delay(tasks: [Task], beyond: Int = 0) -> Ticks {
  claim result == longest_delay_beyond(tasks, beyond)
  claim never panics

  var longest: Ticks = 0
  for task in tasks {
    if task.deadline > beyond { longest = max(longest, task.delay()) }
  }

  longest
}

// Some tasks, and their exact share of the processor, which is `work / hyperperiod`. The
// hyperperiod of just a few unrelated periods outgrows 128 bits.
pub type Workload {
  pub readonly tasks: List<Task>,
  pub readonly hyperperiod: Integer,
  pub readonly work: Integer,
}
  claim is_common_multiple(@tasks, @hyperperiod.value())
  claim @work.value() == work_in(@tasks, @hyperperiod.value())
  claim @work.value() >= 0

pub spec fn is_common_multiple(tasks: [Task], ticks: Int) -> Bool {
  ticks >= 1 and every task in tasks { ticks % task.period == 0 }
}

// The cost of a job for each whole period in this many ticks.
pub spec fn work_in(tasks: [Task], ticks: Int) -> Int {
  tasks.sum(task => ticks / task.period * task.cost)
}

pub fn Workload.new(take tasks: List<Task>) -> Workload {
  claim result.tasks == old tasks

  var hyperperiod = Integer.from_int(1)
  for at, task in tasks {
    invariant is_common_multiple(tasks[..at], hyperperiod.value())

    factor = missing_factor(hyperperiod, task.period)
    hyperperiod = hyperperiod.mul_int(factor)
  }

  var work = Integer.from_int(0)
  for at, task in tasks {
    invariant work.value() == work_in(tasks[..at], hyperperiod.value())

    work = work.add(divide(hyperperiod, task.period).quotient.mul_int(task.cost))
  }

  Workload { tasks, hyperperiod, work }
}

// The smallest factor that makes the number a multiple of the period.
fn missing_factor(number: Integer, period: PositiveTicks) -> PositiveTicks {
  claim if number.value() >= 0 { number.value() * result % period == 0 }

  left_over = divide(number, period).remainder.to_int() else panic("it's under a period")
  common = period.gcd(left_over)
  period / common
}

fn divide(number: Integer, divisor: PositiveTicks) -> big.Division {
  claim if number.value() >= 0 {
    result.quotient.value() == number.value() / divisor
      and result.remainder.value() == number.value() % divisor
  }

  number.div_rem_floor(Integer.from_int(divisor)) else panic("the divisor isn't 0")
}

pub fn Workload.fits_processor(self) -> Bool {
  claim result == (@work.value() <= @hyperperiod.value())

  @work.compare(@hyperperiod) <= 0
}

// The work that comes in this many ticks on average, rounded down.
pub fn Workload.average_in(self, ticks: Int) -> Integer {
  division = @work.mul_int(ticks).div_rem_floor(@hyperperiod) else panic("no period is 0")
  division.quotient
}

pub spec fn Workload.above_average(self, period: Int) -> Int {
  min(@work.value() * period / @hyperperiod.value() + 1, period)
}

// Returns the smallest budget that keeps up in the long run, if any does. One that only equals the
// average work never makes up for its first gaps, unless it has none.
pub fn Workload.sustaining_budget(self, period: PositiveTicks) -> PositiveTicks? {
  claim (result is none) == (@work.value() > @hyperperiod.value())
  claim if result is some(budget) {
    budget <= period and (budget - 1) * @hyperperiod.value() <= @work.value() * period
  }

  claim if result is some(budget) { budget == @above_average(period) }

  if not @fits_processor() { return none }
  average = @average_in(period).to_int() else panic("it's at most the period")
  min(average + 1, period)
}

// A task, and an interval over which some supply is too little for it. `blocking` is the part
// of its demand that's another task's hold.
pub data Bottleneck { task: Text, interval: Interval, blocking: Ticks = 0 }

pub type Interval = ticks(length: Int, demand: i128) | hyperperiod
