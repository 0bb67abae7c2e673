part of period_search

// The search only answers for contenders, which are the usable supplies that are clear of the load.
// Its best matches each of them to one part in `precision`, and any other usable supply is within
// one such part of a contender.

spec fn clearance(subsystem: Subsystem, overhead: Int, period: Int) -> Int {
  budget = subsystem.workload.above_average(period)
  max(budget, min(budget + budget / precision, period - overhead))
}

spec fn is_contender(subsystem: Subsystem, overhead: Int, rival: Supply) -> Bool {
  opaque
  is_usable(subsystem, overhead, rival)
    and rival.budget >= clearance(subsystem, overhead, rival.period)
}

spec fn matches(best: Supply?, rival: Supply, overhead: Int) -> Bool {
  opaque
  best is some(found)
    and (precision - 1) * (found.budget + overhead) * rival.period
      <= precision * (rival.budget + overhead) * found.period
}

// Whether it matches the contenders with periods from `first` to `last`.
spec fn matches_all(
  subsystem: Subsystem,
  overhead: Int,
  best: Supply?,
  first: Int,
  last: Int,
) -> Bool {
  every rival: Supply {
    if first <= rival.period <= last and is_contender(subsystem, overhead, rival) {
      matches(best, rival, overhead)
    }
  }
}

// Whether the contenders from this period on all have at least this budget.
spec fn is_floor(subsystem: Subsystem, overhead: Int, period: Int, budget: Int) -> Bool {
  every rival: Supply {
    if rival.period >= period and is_contender(subsystem, overhead, rival) {
      rival.budget >= budget
    }
  }
}

spec fn Search.first_worthwhile(self, budget: Int) -> Int {
  opaque
  best = @best else return budget + @overhead
  break_even =
    (budget + @overhead) * best.period * precision / ((best.budget + @overhead) * (precision - 1))
  min(break_even, @subsystem.periods.longest) + 1
}

// If low / low_of <= middle / middle_of <= high / high_of, the first is at most the last.
proof fn shares_are_ordered(
  low: Int,
  low_of: Int,
  middle: Int,
  middle_of: Int,
  high: Int,
  high_of: Int,
) {
  require low_of >= 1, middle_of >= 1, high_of >= 1
  require low * middle_of <= middle * low_of, middle * high_of <= high * middle_of
  claim low * high_of <= high * low_of
}

proof fn passing_keeps_up(subsystem: Subsystem, supply: Supply) {
  require subsystem.passes(supply.period, supply.budget)

  spec workload = subsystem.workload
  claim workload.work.value() <= workload.hyperperiod.value()
  claim workload.work.value() * supply.period <= supply.budget * workload.hyperperiod.value()
  claim supply.budget >= workload.above_average(supply.period) >= 1

  hyperperiod_is_supplied(subsystem, supply)
}

// Budgets that needn't be tested.

proof fn clearance_sets_floor(subsystem: Subsystem, overhead: Size, period: PositiveTicks) {
  claim is_floor(subsystem, overhead, period, clearance(subsystem, overhead, period))

  prove every rival: Supply {
    if rival.period >= period {
      clearance(subsystem, overhead, period) <= clearance(subsystem, overhead, rival.period)
    }
  } by {
    prove subsystem.workload.above_average(period) <= subsystem.workload.above_average(rival.period)
  }
}

proof fn failure_sets_floor(subsystem: Subsystem, overhead: Size, failed: Supply) {
  require not subsystem.passes(failed.period, failed.budget)
  claim is_floor(subsystem, overhead, failed.period, failed.budget + 1)

  prove every rival: Supply {
    if rival.period >= failed.period and is_contender(subsystem, overhead, rival) {
      rival.budget > failed.budget
    }
  } by {
    better_supply_passes(subsystem, rival, failed)
  }
}

proof fn failed_share_sets_floor(
  subsystem: Subsystem,
  overhead: Size,
  failed: Supply,
  period: Int,
) {
  require not subsystem.passes(failed.period, failed.budget), 2 * failed.period <= period

  spec same_share = failed.budget * period / failed.period
  claim is_floor(subsystem, overhead, period, same_share + 1)

  prove every rival: Supply {
    if rival.period >= period and is_contender(subsystem, overhead, rival) {
      rival.budget > same_share
    }
  } by {
    better_supply_passes(subsystem, rival, failed)
  }
}

// Periods that needn't be visited.

proof fn too_dear_is_matched(search: Search, budget: Int, rival: Supply) {
  require 0 <= budget <= rival.budget, rival.period < search.first_worthwhile(budget)
  require search.best is not none or rival.gap() >= search.overhead
  claim matches(search.best, rival, search.overhead)
}

proof fn skipping_is_safe(search: Search, period: Int, budget: Int) {
  require budget >= 0, is_floor(search.subsystem, search.overhead, period, budget)
  claim matches_all(
    search.subsystem,
    search.overhead,
    search.best,
    period,
    search.first_worthwhile(budget) - 1,
  )
}

proof fn stopping_is_safe(search: Search) {
  require search.best is not none

  spec longest = search.subsystem.periods.longest
  spec bare_load = search.subsystem.workload.above_average(longest) - 1
  claim if search.first_worthwhile(bare_load) > longest {
    matches_all(search.subsystem, search.overhead, search.best, 1, longest)
  }

  if search.first_worthwhile(bare_load) <= longest { return }
  bare = Supply { period: longest, budget: bare_load }
  too_dear_is_matched(search, bare_load, bare)
  prove every rival: Supply {
    if is_contender(search.subsystem, search.overhead, rival) {
      matches(search.best, rival, search.overhead)
    }
  } by {
    none_beats_the_load(search.subsystem, search.overhead, bare, rival)
  }
}

spec fn is_as_cheap(one: Supply, other: Supply, overhead: Int) -> Bool {
  (one.budget + overhead) * other.period <= (other.budget + overhead) * one.period
}

proof fn none_beats_the_load(subsystem: Subsystem, overhead: Size, bare: Supply, rival: Supply) {
  require bare.budget == subsystem.workload.above_average(bare.period) - 1
  require subsystem.passes(rival.period, rival.budget), rival.period <= bare.period
  claim is_as_cheap(bare, rival, overhead)

  passing_keeps_up(subsystem, rival)
  work = subsystem.workload.work.value()
  hyperperiod = subsystem.workload.hyperperiod.value()
  shares_are_ordered(bare.budget, bare.period, work, hyperperiod, rival.budget, rival.period)
}

// Keeping the best.

proof fn floor_matches_period(subsystem: Subsystem, overhead: Size, best: Supply?, least: Supply) {
  require is_floor(subsystem, overhead, least.period, least.budget)
  require if best is some(found) {
    is_as_cheap(found, least, overhead)
  } else {
    least.gap() < overhead
  }

  claim matches_all(subsystem, overhead, best, least.period, least.period)
}

proof fn contenders_stand_for_all(
  subsystem: Subsystem,
  overhead: Size,
  best: Supply?,
  rival: Supply,
) {
  spec longest = subsystem.periods.longest

  require is_usable(subsystem, overhead, rival)
  require matches_all(
    subsystem,
    overhead,
    best,
    if best is none { longest } else { subsystem.periods.shortest },
    longest,
  )

  claim best is some(found) and is_nearly_as_cheap(found, rival, overhead)

  // If anything is usable, so is all that the longest period has room for.
  roomiest = Supply { period: longest, budget: longest - overhead }
  better_supply_passes(subsystem, rival, roomiest)
  passing_keeps_up(subsystem, roomiest)
  prove is_contender(subsystem, overhead, roomiest)
  found = best else return

  raised = Supply {
    ..rival,
    budget: max(rival.budget, clearance(subsystem, overhead, rival.period)),
  }

  better_supply_passes(subsystem, rival, raised)
  prove matches(best, raised, overhead)
  mul_monotonic(
    precision * (raised.budget + overhead),
    (precision + 1) * (rival.budget + overhead),
    found.period,
  )
}

// Doing without the sweep.

proof fn near_the_load_is_good(subsystem: Subsystem, overhead: Size, bare: Supply, near: Supply) {
  require bare.period == subsystem.periods.longest
  require bare.budget == subsystem.workload.above_average(bare.period) - 1
  require is_nearly_as_cheap(near, bare, overhead)
  claim if is_usable(subsystem, overhead, near) { is_good_choice(subsystem, overhead, near) }

  prove every rival: Supply {
    if is_usable(subsystem, overhead, rival) { is_nearly_as_cheap(near, rival, overhead) }
  } by {
    none_beats_the_load(subsystem, overhead, bare, rival)
  }
}
