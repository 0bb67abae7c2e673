// Sweeps a subsystem's allowed periods for the cheapest, under any policy.
//
// The share of the processor is jagged, so it can't be bisected. But a budget that fails rules out
// many others:
// - It fails at every longer period.
// - The same fraction fails at every period that's at least twice as long. For a fraction f and a
//   gap g, the worst supply over t lies between f(t - 2g) and f(t - g), and the gap has doubled.
part of period_search

// The last slivers of a share would take almost all of the time, so the sweep gives up one part in
// this many, in each of `worthwhile_period` and `clear_of_load`. That's a thousandth in all.
const precision = 2000

// Returns none if no allowed period has room for a budget.
fn sweep_periods(subsystem: Subsystem, overhead: Size, quick: QuickSearch?) -> Supply? {
  proved require if quick is some(given) { given.is_for(subsystem, overhead) }
  claim if succeeds { is_good_answer(subsystem, overhead, result) }

  shortest = subsystem.periods.shortest
  longest = subsystem.periods.longest
  var search = Search { subsystem, overhead, quick }
  search.sample(shortest, longest)
  if search.best is not none { search.sweep(shortest, longest) }
  prove every rival: Supply {
    if is_usable(subsystem, overhead, rival) {
      search.best is some(best) and is_nearly_as_cheap(best, rival, overhead)
    }
  } by {
    contenders_stand_for_all(subsystem, overhead, search.best, rival)
  }

  search.best
}

type Search {
  subsystem: read Subsystem,
  overhead: Size,
  quick: QuickSearch?,
  best: Supply? = none,
  failed_samples: List<Supply> = [],
}
  claim if @quick is some(quick) { quick.is_for(@subsystem, @overhead) }
  claim if @best is some(best) { best.budget >= 1 and is_usable(@subsystem, @overhead, best) }
  claim every failed in @failed_samples { not @subsystem.passes(failed.period, failed.budget) }
  claim every method {
    identical(@subsystem, old @subsystem) and @overhead == old @overhead
  }

// Tries periods that double. Their rough answer lets the sweep take long strides.
fn Search.sample(edit self, shortest: PositiveTicks, longest: PositiveTicks) {
  proved require @subsystem.allows(shortest), longest == @subsystem.periods.longest
  claim if succeeds { matches_all(@subsystem, @overhead, @best, longest, longest) }

  var period = shortest
  loop {
    floor = @floor(period)
    budget = @visit(period, floor)
    if budget > floor { @failed_samples.push(Supply { period, budget: budget - 1 }) }
    if period == longest { return }
    period = min(2 * period, longest)
  }
}

fn Search.sweep(edit self, shortest: PositiveTicks, longest: PositiveTicks) {
  proved require shortest == @subsystem.periods.shortest, longest == @subsystem.periods.longest
  proved require @best is not none
  claim if succeeds {
    @best is not none and matches_all(@subsystem, @overhead, @best, shortest, longest)
  }

  // It's over once even a budget that just matched the load would save too little.
  bare_load = sustaining_budget(@subsystem, longest) - 1
  var period: Int = shortest, budget = 1
  while period <= longest and @worthwhile_period(bare_load) <= longest {
    invariant period >= shortest
      and @best is not none
      and is_floor(@subsystem, @overhead, period, budget)

    // No shorter period, whether it was visited or skipped, would save enough.
    invariant matches_all(@subsystem, @overhead, @best, shortest, period - 1)

    budget = @visit(period, max(budget, @floor(period)))
    proof skipping_is_safe(self, period, budget)
    period = max(period + 1, @worthwhile_period(budget))
  }

  proof stopping_is_safe(self)
}

// Keeps this period if it's the best so far. Returns `floor`, or a larger budget if all below it
// fail.
fn Search.visit(edit self, period: PositiveTicks, floor: Int) -> Int {
  proved require @subsystem.allows(period),
    floor >= 0,
    is_floor(@subsystem, @overhead, period, floor)
  claim if succeeds {
    result >= 0 and is_floor(@subsystem, @overhead, period, result)
  }

  claim if succeeds and result > floor { not @subsystem.passes(period, result - 1) }
  claim if succeeds { matches_all(@subsystem, @overhead, @best, period, period) }
  claim old @best is none or @best is not none
  claim every rival: Supply {
    if matches(old @best, rival, @overhead) { matches(@best, rival, @overhead) }
  }

  if period < @worthwhile_period(floor) { return floor }

  // The exact test may be slow here, and a stand-in that passes can leave it too little to save.
  if @quick is some(quick)
      and quick.stand_in(period, floor) is some(stand_in)
      and @is_better(stand_in) {
    @best = stand_in
    if period < @worthwhile_period(floor) { return floor }
  }

  least = @subsystem.least_supply(Supply { period, budget: floor }) else {
    proof failure_sets_floor(@subsystem, @overhead, Supply { period, budget: period })
    return period + 1
  }

  proof if least.budget > floor {
    failure_sets_floor(@subsystem, @overhead, Supply { period, budget: least.budget - 1 })
  }

  proof passing_keeps_up(@subsystem, least)
  if @is_better(least) { @best = least }
  proof floor_matches_period(@subsystem, @overhead, @best, least)
  least.budget
}

// The smallest budget that's worth testing.
fn Search.floor(self, period: PositiveTicks) -> Int {
  claim result >= 0, is_floor(@subsystem, @overhead, period, result)

  var floor = clear_of_load(@subsystem, @overhead, period)
  proof clearance_sets_floor(@subsystem, @overhead, period)
  for failed in @failed_samples {
    if 2 * failed.period > period { break }
    proof failed_share_sets_floor(@subsystem, @overhead, failed, period)
    floor = max(floor, Int(i128(failed.budget) * period / failed.period) + 1)
  }

  floor
}

fn Search.is_better(self, supply: Supply) -> Bool {
  best = @best else return supply.gap() >= @overhead
  is_cheaper(supply, best, @overhead)
}

// The shortest period at which this budget would save enough, or would fit if nothing has yet. If
// no allowed period would do, it's one past the longest.
fn Search.worthwhile_period(self, budget: Int) -> Int {
  claim result == @first_worthwhile(budget)

  best = @best else return budget + @overhead
  break_even = i128(budget + @overhead) * best.period * precision
    / (i128(best.budget + @overhead) * (precision - 1))
  Int(min(break_even, i128(@subsystem.periods.longest))) + 1
}
