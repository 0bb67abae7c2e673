// Periodic tasks, and the load that they put on the processor.
import big { Integer }
import ./supply { PositiveTicks, Ticks }

// From `offset` on, a job is released every `period`, and needs `cost` ticks within `deadline`.
pub data Task {
  name: Text,
  cost: PositiveTicks,
  period: PositiveTicks,
  deadline: PositiveTicks,
  offset: Ticks = 0,
} where cost <= deadline <= period

// Some tasks, and their exact share of the processor, which is `work / hyperperiod`. The
// hyperperiod of just a few unrelated periods outgrows 128 bits.
pub type Workload {
  pub readonly tasks: List<Task>,
  pub readonly hyperperiod: Integer,
  pub readonly work: Integer,
}

pub fn Workload.new(take tasks: List<Task>) -> Workload {
  var hyperperiod = Integer.from_int(1), work = Integer.from_int(0)
  for task in tasks {
    left_over =
      divide(hyperperiod, task.period).remainder.to_int() else panic("it's under a period")
    common = task.period.gcd(left_over)
    jobs = divide(hyperperiod, common).quotient
    work = work.mul_int(task.period / common).add(jobs.mul_int(task.cost))
    hyperperiod = jobs.mul_int(task.period)
  }

  Workload { tasks, hyperperiod, work }
}

fn divide(number: Integer, divisor: PositiveTicks) -> big.Division {
  number.div_rem_floor(Integer.from_int(divisor)) else panic("the divisor isn't 0")
}

pub fn Workload.fits_processor(self) -> Bool { @work.compare(@hyperperiod) <= 0 }

// The work that comes in this many ticks on average, rounded down.
pub fn Workload.average_in(self, ticks: Int) -> Integer {
  division = @work.mul_int(ticks).div_rem_floor(@hyperperiod) else panic("no period is 0")
  division.quotient
}

// Returns the smallest budget that keeps up in the long run, if any does. One that only equals the
// average work never makes up for its first gaps, unless it has none.
pub fn Workload.sustaining_budget(self, period: PositiveTicks) -> PositiveTicks? {
  if not @fits_processor() { return none }
  average = @average_in(period).to_int() else panic("it's at most the period")
  min(average + 1, period)
}

// A task, and an interval over which some supply is too little for it.
pub data Bottleneck { task: Text, interval: Interval }

pub type Interval = ticks(length: Int, demand: Int) | hyperperiod
