// Chooses the period of a subsystem's budget. A short one pays for switching more often, and a long
// one leaves longer gaps, which take a larger budget to make up for.
//
// The share of the processor is jagged between those two, so it can't be bisected. But a budget
// that fails rules out many others:
// - It fails at every longer period.
// - The same fraction fails at every period that's at least twice as long. For a fraction f and a
//   gap g, the worst supply over t lies between f(t - 2g) and f(t - g), and the gap has doubled.
import ./subsystem { Subsystem }
import ./supply { PositiveTicks, Supply }

// The last slivers of a share would take almost all of the time, so the search gives up one part in
// this many, in each of `worthwhile_period` and `clear_of_load`. That's a thousandth in all.
const precision = 2000

// Returns the allowed period at which the least budget and `overhead` take the least of the
// processor. If they fit in none, it returns the longest, which has the most room.
pub fn best_period(subsystem: Subsystem, overhead: Size) -> PositiveTicks {
  shortest = subsystem.periods.shortest
  longest = subsystem.periods.longest
  if shortest == longest or not subsystem.workload.fits_processor() { return longest }
  var search = Search { subsystem, overhead }
  search.sample(shortest, longest)
  if search.best is not none { search.sweep(shortest, longest) }
  search.best?.period else longest
}

type Search {
  subsystem: read Subsystem,
  overhead: Size,
  best: Supply? = none,
  failed_samples: List<Supply> = [],
}

// Tries periods that double. Their rough answer lets the sweep take long strides.
fn Search.sample(edit self, shortest: PositiveTicks, longest: PositiveTicks) {
  var period = shortest
  loop {
    floor = @floor(period)
    budget = @visit(period, floor)
    if budget > floor { @failed_samples.push(Supply { period, budget: budget - 1 }) }
    if period == longest { return }
    period = min(2 * period, longest)
  }
}

fn Search.sweep(edit self, shortest: PositiveTicks, longest: PositiveTicks) {
  // It's over once even a budget that just matched the load would save too little.
  bare_load = @sustaining_budget(longest) - 1
  var period: Int = shortest, budget = 1
  while period <= longest and @worthwhile_period(bare_load) <= longest {
    budget = @visit(period, max(budget, @floor(period)))
    period = max(period + 1, @worthwhile_period(budget))
  }
}

// Keeps this period if it's the best so far. Returns `floor`, or a larger budget if all below it
// fail.
fn Search.visit(edit self, period: PositiveTicks, floor: Int) -> Int {
  if period < @worthwhile_period(floor) { return floor }
  least = @subsystem.least_supply(Supply { period, budget: floor }) else return period + 1
  if @is_better(least) { @best = least }
  least.budget
}

// The smallest budget that's worth testing.
fn Search.floor(self, period: PositiveTicks) -> Int {
  var floor = @clear_of_load(period)
  for failed in @failed_samples {
    if 2 * failed.period > period { break }
    floor = max(floor, Int(i128(failed.budget) * period / failed.period) + 1)
  }

  floor
}

// A budget a little above the load, where there's room for that. The closer the two are, the longer
// the intervals that have to be tested.
fn Search.clear_of_load(self, period: PositiveTicks) -> Int {
  budget = @sustaining_budget(period)
  max(budget, min(budget + budget / precision, period - @overhead))
}

fn Search.sustaining_budget(self, period: PositiveTicks) -> PositiveTicks {
  @subsystem.workload.sustaining_budget(period) else panic("the load fits the processor")
}

fn Search.is_better(self, supply: Supply) -> Bool {
  best = @best else return supply.gap() >= @overhead
  i128(supply.budget + @overhead) * best.period < i128(best.budget + @overhead) * supply.period
}

// The shortest period at which this budget would save enough, or would fit if nothing has yet. If
// no allowed period would do, it's one past the longest.
fn Search.worthwhile_period(self, budget: Int) -> Int {
  best = @best else return budget + @overhead
  break_even = i128(budget + @overhead) * best.period * precision
    / (i128(best.budget + @overhead) * (precision - 1))
  Int(min(break_even, i128(@subsystem.periods.longest))) + 1
}
