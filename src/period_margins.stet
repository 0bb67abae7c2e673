// The four ways of keeping a budget off the tasks' average load. The closer the two are, the longer
// the intervals that the supply test has to look at, and there's no bound on that.
//
// The sustaining budget is the first whole tick above the load, which may be only a hair above it.
// - `clear_of_load` raises it by a 2000th, rounded down. The sweep tests nothing smaller.
// - `trimmed` shortens the period by a 4000th instead, which also works for a small budget.
// - `padded` raises it by an 8000th, rounded up. The quick routes try that budget.
// - `has_tick_to_spare` leaves it alone, and picks out the periods at which it's clear by itself.
//
// Other sizes of margin would give right answers too, but would move the periods that are chosen.
part of period_search

// This is an eighth of the thousandth, which leaves most of that to pay for the overhead, and so
// lets the period stay short.
const padding_parts = 8000

// Near a full processor, the padding would fill the gap between budgets. So it takes at most one
// part in this many of the gap, and leaves the rest for the overhead.
const gap_parts = 4

fn sustaining_budget(subsystem: Subsystem, period: PositiveTicks) -> PositiveTicks {
  claim result == subsystem.workload.above_average(period)

  subsystem.workload.sustaining_budget(period) else panic("the load fits the processor")
}

// The sustaining budget and one part in `precision` more, as far as there's room for that.
fn clear_of_load(subsystem: Subsystem, overhead: Size, period: PositiveTicks) -> Int {
  claim result == clearance(subsystem, overhead, period)

  budget = sustaining_budget(subsystem, period)
  max(budget, min(budget + budget / precision, period - overhead))
}

// The same budget at a period that's shorter by half a part in `precision`, to the nearest tick, so
// that the sweep counts the two as equally cheap. Returns none if there's no such period with room,
// or the budget is that far above the load already.
fn trimmed(subsystem: Subsystem, overhead: Size, period: PositiveTicks, budget: Int) -> Supply? {
  proved require subsystem.allows(period)
  claim if result is some(found) { subsystem.allows(found.period) and found.gap() >= overhead }

  cut = (period + precision) / (2 * precision)
  if cut == 0 or period - cut < max(subsystem.periods.shortest, budget + overhead) { return none }
  is_clear = subsystem.workload.average_in(period + cut).to_int() is some(load) and load < budget
  if is_clear { none } else { Supply { period: period - cut, budget } }
}

fn padded(subsystem: Subsystem, period: PositiveTicks) -> Supply {
  budget = sustaining_budget(subsystem, period)
  padding = min(budget.ceil_div(padding_parts), (period - budget) / gap_parts)
  Supply { period, budget: budget + padding }
}

// Whether the sustaining budget clears the load by over three quarters of a tick.
fn has_tick_to_spare(subsystem: Subsystem, period: PositiveTicks) -> Bool {
  subsystem.workload.average_in(4 * period).to_int() is some(quarters) and quarters % 4 == 0
}
