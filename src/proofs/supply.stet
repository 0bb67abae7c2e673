part of supply

pub proof fn longer_supplies_more(period: Int, budget: Int, shorter: Int, longer: Int) {
  require 0 <= budget <= period, shorter <= longer
  claim 0 <= worst_supply(period, budget, shorter) <= worst_supply(period, budget, longer)
}

pub proof fn larger_supplies_more(period: Int, smaller: Int, larger: Int, interval: Int) {
  require 0 <= smaller <= larger <= period
  claim worst_supply(period, smaller, interval) <= worst_supply(period, larger, interval)
}

pub proof fn shorter_gaps_supply_more(worse: Supply, better: Supply, interval: Int) {
  require better.gap() <= worse.gap(), better.budget >= worse.budget or better.gap() == 0
  claim worst_supply(worse.period, worse.budget, interval)
    <= worst_supply(better.period, better.budget, interval)

  work = worst_supply(worse.period, worse.budget, interval)
  if work <= 0 { return }
  if better.gap() == 0 { return }
  mul_monotonic((work - 1) / better.budget + 2, (work - 1) / worse.budget + 2, better.gap())
}

proof fn supply_is_between_lines(period: Int, budget: Int, interval: Int) {
  require 0 <= budget <= period, period >= 1, interval >= period - budget
  claim (interval - 2 * (period - budget)) * budget
    <= worst_supply(period, budget, interval) * period
  claim worst_supply(period, budget, interval) * period <= (interval - (period - budget)) * budget
}

pub proof fn half_the_period_supplies_more(worse: Supply, better: Supply, interval: Int) {
  require 2 * better.period <= worse.period,
    worse.budget * better.period <= better.budget * worse.period
  claim worst_supply(worse.period, worse.budget, interval)
    <= worst_supply(better.period, better.budget, interval)

  if interval < worse.gap() { return }
  supply_is_between_lines(better.period, better.budget, interval)
  served = interval - worse.gap()
  work = worst_supply(worse.period, worse.budget, interval)
  mul_monotonic(work * worse.period, served * worse.budget, better.period)
  mul_monotonic(worse.budget * better.period, better.budget * worse.period, served)
  prove work * better.period <= served * better.budget
}

pub proof fn available_splits(grants: [Bool], start: Int, middle: Int, end: Int) {
  require start <= middle <= end
  claim available(grants, start, end)
    == available(grants, start, middle) + available(grants, middle, end)
  decreases end - middle

  if middle < end { available_splits(grants, start, middle, end - 1) }
}

// Wherever each period's budget falls, no interval gets less than the worst supply.

pub spec fn available_in(grants: [Bool], period: Int, round: Int) -> Int {
  available(grants, round * period, (round + 1) * period)
}

pub spec fn has_every_budget(grants: [Bool], supply: Supply) -> Bool {
  every round: Count {
    round.value < 0 or available_in(grants, supply.period, round.value) >= supply.budget
  }
}

pub proof fn budgets_honor_supply(grants: [Bool], supply: Supply) {
  require has_every_budget(grants, supply)
  claim supply.is_honored(grants)

  prove every start: Count {
    every end: Count {
      if 0 <= start.value <= end.value {
        available(grants, start.value, end.value)
          >= worst_supply(supply.period, supply.budget, end.value - start.value)
      }
    }
  } by {
    interval_is_supplied(grants, supply, start.value, end.value)
  }
}

// The interval has the budgets of all the periods that it touches, less what lies before its start
// in the first, and after its end in the last.
proof fn interval_is_supplied(grants: [Bool], supply: Supply, start: Int, end: Int) {
  require has_every_budget(grants, supply), 0 <= start <= end
  claim available(grants, start, end) >= worst_supply(supply.period, supply.budget, end - start)

  period = supply.period
  first = start / period
  last = end / period
  if first == last {
    part_is_supplied(grants, supply, first, start, end)
    return
  }

  part_is_supplied(grants, supply, first, start, (first + 1) * period)
  rounds_are_supplied(grants, supply, first + 1, last)
  part_is_supplied(grants, supply, last, last * period, end)
  available_splits(grants, start, (first + 1) * period, end)
  available_splits(grants, (first + 1) * period, last * period, end)
  no_placing_is_worse(
    period,
    supply.budget,
    (first + 1) * period - start,
    last - first - 1,
    end - last * period,
  )
}

proof fn part_is_supplied(grants: [Bool], supply: Supply, round: Int, start: Int, end: Int) {
  require has_every_budget(grants, supply), round >= 0
  require round * supply.period <= start <= end <= (round + 1) * supply.period
  claim available(grants, start, end) >= end - start - supply.gap()

  available_splits(grants, round * supply.period, start, (round + 1) * supply.period)
}

proof fn rounds_are_supplied(grants: [Bool], supply: Supply, first: Int, end: Int) {
  require has_every_budget(grants, supply), 0 <= first <= end
  claim available(grants, first * supply.period, end * supply.period)
    >= (end - first) * supply.budget
  decreases end - first

  if first == end { return }
  rounds_are_supplied(grants, supply, first, end - 1)
}

proof fn no_placing_is_worse(period: Int, budget: Int, head: Int, whole: Int, tail: Int) {
  require 0 <= budget <= period, 0 < head <= period, whole >= 0, 0 <= tail < period
  claim worst_supply(period, budget, head + whole * period + tail)
    <= max(head - (period - budget), 0) + whole * budget + max(tail - (period - budget), 0)
}
