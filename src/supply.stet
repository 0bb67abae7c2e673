// The worst supply that a repeating budget could give.
//
// In the worst case, one budget comes at the very start of its period, just before the interval,
// and every later one at the very end. So the interval opens with two gaps:
//
//   | gap | gap | budget | gap | budget | gap | budget …

part proofs/supply

// At a nanosecond a tick, this is over a quarter of an hour. It leaves room in 64 bits for
// intervals of a million periods.
pub const max_ticks = 1_000_000_000_000

pub type Ticks = Int where 0 <= it <= max_ticks
pub type PositiveTicks = Int where 1 <= it <= max_ticks

// A subsystem's whole budget, which the parent grants it in every period, at any times within it.
pub data Quota { period: PositiveTicks, budget: Ticks } where budget <= period

// What the supply test counts on. Its `budget` leaves out the part that's set aside for holds.
pub data Supply { period: PositiveTicks, budget: Ticks } where budget <= period

// The fewest ticks that any interval of this length is given.
pub spec fn worst_supply(period: Int, budget: Int, interval: Int) -> Int {
  gap = period - budget
  if period <= 0 or interval < gap { return 0 }
  (interval - gap) / period * budget + max((interval - gap) % period - gap, 0)
}

// A time, or a number of ticks or periods, that needn't fit in an Int. A hyperperiod may not.
pub spec data Count { value: Int }

// The ticks from `start` up to `end` that a subsystem has been granted, or may still be. `grants`
// says whether it had each tick of the run so far.
pub spec fn available(grants: [Bool], start: Int, end: Int) -> Int {
  decreases end - start
  claim 0 <= result <= max(end - start, 0)

  if end <= start { return 0 }
  available(grants, start, end - 1)
    + if 0 < end <= grants.size and not grants[end - 1] { 0 } else { 1 }
}

// Which ticks were granted before the part of a budget that's set aside. For each tick, `budgets`
// has what was left of that period's budget, or 0 if the tick wasn't granted.
pub spec fn dependable(budgets: [Int], set_aside: Int) -> [Bool] {
  budgets.map(budget => budget > set_aside)
}

// Whether no interval has been left with less than the worst supply.
pub spec fn Supply.is_honored(self, grants: [Bool]) -> Bool {
  every start: Count {
    every end: Count {
      if 0 <= start.value <= end.value {
        available(grants, start.value, end.value)
          >= worst_supply(@period, @budget, end.value - start.value)
      }
    }
  }
}

// The ticks of each period that go to others.
pub fn Quota.gap(self) -> Ticks { @period - @budget }

// The same, along with any that are set aside.
pub fn Supply.gap(self) -> Ticks { @period - @budget }

// What's left when some of each budget is set aside.
pub fn Quota.less(self, set_aside: Ticks) -> Supply {
  claim result.period == @period
  claim result.budget == if @budget > set_aside { @budget - set_aside } else { 0 }

  Supply { period: @period, budget: max(@budget - set_aside, 0) }
}

pub fn Supply.least_in(self, interval: Int) -> Int {
  claim result == worst_supply(@period, @budget, interval)

  gap = @gap()
  if interval < 2 * gap { return 0 }
  served = interval - 2 * gap
  served / @period * @budget + min(served % @period, @budget)
}

// Returns the shortest interval that's sure to be given `work` ticks, or none if that's longer than
// `limit`.
pub fn Supply.time_for(self, work: i128, limit: Int) -> Int? {
  require work > 0
  claim (result is none) == (worst_supply(@period, @budget, limit) < work)
  claim if result is some(time) {
    0 < time <= limit
      and worst_supply(@period, @budget, time - 1) < work <= worst_supply(@period, @budget, time)
  }

  if @budget == 0 or work > limit { return none }
  time = (i128(Int(work).ceil_div(@budget)) + 1) * @gap() + work
  if time <= limit { Int(time) } else { none }
}

// Returns the smallest budget that's sure to give `work` ticks in `interval`, if any is.
pub fn least_budget_for(period: PositiveTicks, work: i128, interval: Int) -> PositiveTicks? {
  require work > 0
  claim (result is none) == (worst_supply(period, period, interval) < work)
  claim if result is some(budget) {
    budget <= period
      and worst_supply(period, budget - 1, interval)
        < work
        <= worst_supply(period, budget, interval)
  }

  if work > interval { return none }
  var short = 0, enough: Int = period
  while enough - short > 1 {
    budget = (short + enough) / 2
    if Supply { period, budget }.least_in(interval) < work {
      short = budget
    } else {
      enough = budget
    }
  }

  enough
}
