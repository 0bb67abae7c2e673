// Finds a period at which an EDF subsystem's least budget is quick to pin down.
//
// Under EDF, the least budget is often the first whole tick above the average load. Showing that it
// passes takes time that grows with the square of the period, and has no bound if the load is a
// hair below that tick. A *lean* budget is a little further above the load, so it's quick to test.
//
// So two kinds of period are quick: a short one, and one whose gaps are so long that the least
// budget is itself a lean one.
part of period_search

// A lean budget is one part in this many above the load, where there's room for that.
const lean_parts = 8000

// Returns a lean supply that passes, at about the shortest period where it's within a thousandth of
// the bare load. No rival can beat that load, so there's then no need to search.
fn Search.shortest_lean(self) -> Supply? {
  claim if result is some(found) { is_good_choice(@subsystem, @overhead, found) }

  if @subsystem.policy != :edf { return none }
  longest = @subsystem.periods.longest
  bare = Supply { period: longest, budget: @sustaining_budget(longest) - 1 }

  // Before this, the overhead and a spare tick would take that thousandth by themselves.
  spare = i128(@overhead + 1)
  first =
    max(Int(999 * spare * longest / (bare.budget + 1000 * spare)), @subsystem.periods.shortest)
  var period = first
  while period <= longest {
    // A supply that fills the processor is left to the search, which gives it a shorter period.
    lean = @lean(period)
    if lean.gap() > @overhead and @is_near(lean, bare) and @has_tick_to_spare(period) {
      proof near_the_load_is_good(@subsystem, @overhead, bare, lean)
      return if @quick_supply(lean) == lean { lean } else { none }
    }

    period += min(period, longest - first) / 64 + 1
  }

  none
}

// Returns `found`, or if its period is slow, a cheaper supply whose period is quick.
fn Search.quicker(self, found: Supply) -> Supply {
  proved require is_good_choice(@subsystem, @overhead, found)
  claim is_good_choice(@subsystem, @overhead, result)

  if @subsystem.policy != :edf or @is_quick(found.period) { return found }
  stand_in = @lean_stand_in(found.period, @sustaining_budget(found.period))
  for candidate in [@longest_lean(found), stand_in] {
    if candidate is some(lean) and @is_cheaper(lean, found) and @is_quick(lean.period) {
      return lean
    }
  }

  found
}

// Returns a lean supply that passes, at the longest allowed period or just before one at which it
// fails, or else `found`. Returns none if lean supplies aren't quick to test after all.
fn Search.longest_lean(self, found: Supply) -> Supply? {
  proved require @subsystem.policy == :edf, @subsystem.passes(found.period, found.budget)
  proved require @subsystem.allows(found.period)
  claim if result is some(long) {
    @subsystem.allows(long.period) and @subsystem.passes(long.period, long.budget)
  }

  var passing = found, failing = @subsystem.periods.longest + 1
  while failing - passing.period > 1 {
    middle = @lean((passing.period + failing) / 2)
    least = try @quick_supply(middle)
    if least == middle { passing = middle } else { failing = middle.period }
  }

  passing
}

// A small budget has no room to be raised clear of the load, but its period can be cut instead, by
// less than the search's precision. Returns that supply if it's needed, and passes.
fn Search.lean_stand_in(self, period: PositiveTicks, budget: Int) -> Supply? {
  proved require @subsystem.allows(period)
  claim if result is some(found) {
    found.budget >= 1 and is_usable(@subsystem, @overhead, found)
  }

  cut = (period + precision) / (2 * precision)
  if @subsystem.policy != :edf or cut == 0 { return none }
  if period - cut < max(@subsystem.periods.shortest, budget + @overhead) { return none }
  is_clear = @subsystem.workload.average_in(period + cut).to_int() is some(load) and load < budget
  if is_clear { return none }
  lean = Supply { period: period - cut, budget }
  if @quick_supply(lean) != lean { return none }
  proof passing_keeps_up(@subsystem, lean)
  lean
}

fn Search.lean(self, period: PositiveTicks) -> Supply {
  budget = @sustaining_budget(period)
  Supply { period, budget: budget + min(budget.ceil_div(lean_parts), (period - budget) / 4) }
}

fn Search.is_near(self, chosen: Supply, rival: Supply) -> Bool {
  claim result == is_nearly_as_cheap(chosen, rival, @overhead)

  999 * i128(chosen.budget + @overhead) * rival.period
    <= 1000 * i128(rival.budget + @overhead) * chosen.period
}

// Whether the first whole tick above the load clears it by over three quarters of a tick.
fn Search.has_tick_to_spare(self, period: PositiveTicks) -> Bool {
  @subsystem.workload.average_in(4 * period).to_int() is some(quarters) and quarters % 4 == 0
}

fn Search.is_quick(self, period: PositiveTicks) -> Bool {
  proved require @subsystem.policy == :edf

  @quick_supply(Supply { period, budget: 0 }) is not none
}

// Raises the budget of `floor` just until it passes. Returns none if that can't be done quickly.
fn Search.quick_supply(self, floor: Supply) -> Supply? {
  proved require @subsystem.policy == :edf
  claim if result is some(found) { @subsystem.passes(found.period, found.budget) }

  workload = @subsystem.workload
  edf.least_supply(workload, floor, edf.quick_reach(workload)) catch edf.Undecided { .. } { none }
}
