// Finds a period at which an EDF subsystem's least budget is quick to pin down.
//
// Under EDF, the least budget is often the first whole tick above the average load. Showing that it
// passes takes time that grows with the square of the period, and has no bound if the load is a
// hair below that tick. A padded budget is a little further above the load, so it's quick to test.
//
// So two kinds of period are quick: a short one, and one whose gaps are so long that the least
// budget is itself a padded one.
part of period_search

// `near_the_load` steps by one part in this many of the period, or of the range if that's less. So
// it overshoots the shortest period by little, yet crosses a vast range quickly, and has many tries
// in a narrow one. It needs several, since only about one period in four has a tick to spare.
const step_parts = 64

type QuickSearch { subsystem: read Subsystem, overhead: Size, cutoff: edf.Cutoff }
  claim @subsystem.policy == :edf

spec fn QuickSearch.is_for(self, subsystem: Subsystem, overhead: Int) -> Bool {
  identical(@subsystem, subsystem) and @overhead == overhead
}

// Returns a padded supply that passes, at about the shortest period where it's within a thousandth
// of the bare load. No rival can beat that load, so there's then no need to sweep.
fn QuickSearch.near_the_load(self) -> Supply? {
  claim if result is some(found) { is_good_choice(@subsystem, @overhead, found) }

  longest = @subsystem.periods.longest
  bare = Supply { period: longest, budget: sustaining_budget(@subsystem, longest) - 1 }

  // Before this, the overhead and a spare tick would take that thousandth by themselves.
  spare = i128(@overhead + 1)
  first =
    max(Int(999 * spare * longest / (bare.budget + 1000 * spare)), @subsystem.periods.shortest)
  var period = first
  while period <= longest {
    // A supply that fills the processor is left to the sweep, which gives it a shorter period.
    supply = padded(@subsystem, period)
    if supply.gap() > @overhead
        and @is_near(supply, bare)
        and has_tick_to_spare(@subsystem, period) {
      proof near_the_load_is_good(@subsystem, @overhead, bare, supply)
      return if @quick_supply(supply) == supply { supply } else { none }
    }

    period += min(period, longest - first) / step_parts + 1
  }

  none
}

// Returns `found`, or if its period is slow, a cheaper supply whose period is quick.
fn QuickSearch.swap_if_slow(self, found: Supply) -> Supply {
  proved require is_good_choice(@subsystem, @overhead, found)
  claim is_good_choice(@subsystem, @overhead, result)

  if @is_quick(found.period) { return found }
  stand_in = @stand_in(found.period, sustaining_budget(@subsystem, found.period))
  for candidate in [@longest_padded(found), stand_in] {
    if candidate is some(supply)
        and is_cheaper(supply, found, @overhead)
        and @is_quick(supply.period) {
      return supply
    }
  }

  found
}

// Returns a padded supply that passes, at the longest allowed period or just before one at which it
// fails, or else `found`. Returns none if padded supplies aren't quick to test after all.
fn QuickSearch.longest_padded(self, found: Supply) -> Supply? {
  proved require @subsystem.passes(found.period, found.budget)
  proved require @subsystem.allows(found.period)
  claim if result is some(long) {
    @subsystem.allows(long.period) and @subsystem.passes(long.period, long.budget)
  }

  var passing = found, failing = @subsystem.periods.longest + 1
  while failing - passing.period > 1 {
    middle = padded(@subsystem, (passing.period + failing) / 2)
    least = try @quick_supply(middle)
    if least == middle { passing = middle } else { failing = middle.period }
  }

  passing
}

// Returns this budget at a trimmed period, if it needs one and quickly passes there.
fn QuickSearch.stand_in(self, period: PositiveTicks, budget: Int) -> Supply? {
  proved require @subsystem.allows(period)
  claim if result is some(found) {
    found.budget >= 1 and is_usable(@subsystem, @overhead, found)
  }

  supply = try trimmed(@subsystem, @overhead, period, budget)
  if @quick_supply(supply) != supply { return none }
  proof passing_keeps_up(@subsystem, supply)
  supply
}

fn QuickSearch.is_near(self, chosen: Supply, rival: Supply) -> Bool {
  claim result == is_nearly_as_cheap(chosen, rival, @overhead)

  999 * i128(chosen.budget + @overhead) * rival.period
    <= 1000 * i128(rival.budget + @overhead) * chosen.period
}

fn QuickSearch.is_quick(self, period: PositiveTicks) -> Bool {
  @quick_supply(Supply { period, budget: 0 }) is not none
}

// Raises the budget of `floor` just until it passes. Returns none if that can't be done quickly.
fn QuickSearch.quick_supply(self, floor: Supply) -> Supply? {
  claim if result is some(found) { @subsystem.passes(found.period, found.budget) }

  edf.quick_supply(@subsystem.workload, floor, @cutoff)
}
