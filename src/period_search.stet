// Chooses the period of a subsystem's budget. A short one pays for switching more often, and a long
// one leaves longer gaps, which take a larger budget to make up for.
//
// The share of the processor is jagged between those two, so it can't be bisected. But neither the
// least budget nor its gap ever shrinks as the period grows, so one period's answer rules out many.
import ./subsystem { Subsystem }
import ./supply { PositiveTicks, Supply, Ticks }

// A period is only tested if it might save more than one part in this many. The last slivers of a
// share lie so close to the load that they would take almost all of the time.
const precision = 10_000

// Returns the allowed period at which the least budget and `overhead` take the least of the
// processor. If they fit in none, it returns the longest, which has the most room.
pub fn best_period(subsystem: Subsystem, overhead: Size) -> PositiveTicks {
  shortest = subsystem.periods.shortest
  longest = subsystem.periods.longest
  if shortest == longest { return longest }
  roomiest = subsystem.least_supply(Supply { period: longest, budget: 0 }) else return longest
  if roomiest.gap() < overhead { return longest }
  var search = Search { subsystem, overhead, widest_gap: roomiest.gap() }

  // A rough answer first lets the sweep take long strides.
  var period: Int = shortest
  while period < longest {
    _ = search.visit(period, at_least: 1)
    period *= 2
  }

  _ = search.visit(longest, at_least: 1)

  // The sweep is over once even a budget that just matched the load would save too little.
  bare_load = search.sustaining_budget(longest) - 1
  var budget = 1
  period = shortest
  while period <= longest and search.worthwhile_period(bare_load) <= longest {
    budget = search.visit(period, at_least: budget)
    period = max(period + 1, search.worthwhile_period(budget))
  }

  search.best?.period else panic("the longest period fits")
}

type Search { subsystem: read Subsystem, overhead: Size, widest_gap: Ticks, best: Supply? = none }

// Keeps this period if it's the best so far. Returns a budget that it's known to need.
fn Search.visit(edit self, period: PositiveTicks, at_least: Int) -> Int {
  floor = max(max(at_least, period - @widest_gap), @sustaining_budget(period))
  if period < @worthwhile_period(floor) { return floor }
  least = @subsystem.least_supply(Supply { period, budget: floor })
    else panic("the whole processor is enough")
  if @is_better(least) { @best = least }
  least.budget
}

fn Search.sustaining_budget(self, period: PositiveTicks) -> PositiveTicks {
  @subsystem.workload.sustaining_budget(period) else panic("the whole processor is enough")
}

fn Search.is_better(self, supply: Supply) -> Bool {
  best = @best else return supply.gap() >= @overhead
  i128(supply.budget + @overhead) * best.period < i128(best.budget + @overhead) * supply.period
}

// The shortest period at which this budget would save enough, or would fit if nothing has yet. If
// no allowed period would do, it's one past the longest.
fn Search.worthwhile_period(self, budget: Int) -> Int {
  best = @best else return budget + @overhead
  break_even = i128(budget + @overhead) * best.period * precision
    / (i128(best.budget + @overhead) * (precision - 1))
  Int(min(break_even, i128(@subsystem.periods.longest))) + 1
}
