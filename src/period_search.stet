// Chooses the period of a subsystem's budget. A short one pays its overhead more often, and a long
// one leaves longer gaps, which take a larger budget to make up for. The *overhead* is what every
// period costs on top of its supply: two switches, and the part of the budget that's set aside.
//
// The choice may cost a thousandth more than the cheapest. These are the routes to it, in order:
// 1. If just one period is allowed, or the tasks overload the processor, there's nothing to choose.
// 2. Under EDF, `near_the_load` tries a short period whose share is within a thousandth of the bare
//    load, which no period can beat. That spends the whole thousandth.
// 3. Failing that, `sweep_periods` searches them all. It spends half of the thousandth on periods
//    that it skips, and half on keeping budgets clear of the load. Under EDF, it tries a `stand_in`
//    before each exact test, which spends nothing more.
// 4. Under EDF, if the period from 2 or 3 is slow to test, `swap_if_slow` looks for a quick one. It
//    only takes one that's cheaper, and so spends nothing.
//
// period_sweep.stet has the sweep, and period_quick.stet has all that's done only under EDF.
import ./edf
import ./subsystem { Subsystem, better_supply_passes, hyperperiod_is_supplied }
import ./supply { PositiveTicks, Supply }

part period_margins, period_quick, period_sweep, proofs/period_search

// Whether the period is allowed and has room for `overhead`, and the budget passes the supply test.
pub spec fn is_usable(subsystem: Subsystem, overhead: Int, supply: Supply) -> Bool {
  subsystem.allows(supply.period)
    and supply.gap() >= overhead
    and subsystem.passes(supply.period, supply.budget)
}

// Whether the rival would save at most a thousandth of the chosen supply's share.
pub spec fn is_nearly_as_cheap(chosen: Supply, rival: Supply, overhead: Int) -> Bool {
  999 * (chosen.budget + overhead) * rival.period
    <= 1000 * (rival.budget + overhead) * chosen.period
}

// Whether it's usable, and no other that is would save more than a thousandth.
spec fn is_good_choice(subsystem: Subsystem, overhead: Int, chosen: Supply) -> Bool {
  is_usable(subsystem, overhead, chosen) and every rival: Supply {
    if is_usable(subsystem, overhead, rival) { is_nearly_as_cheap(chosen, rival, overhead) }
  }
}

// Whether it's a good choice, or is none because no supply is usable.
spec fn is_good_answer(subsystem: Subsystem, overhead: Int, answer: Supply?) -> Bool {
  chosen = answer else return every rival: Supply { not is_usable(subsystem, overhead, rival) }
  is_good_choice(subsystem, overhead, chosen)
}

// Returns an allowed period at which the least budget and `overhead` take nearly the least of the
// processor. If they fit in none, it returns the longest, which has the most room.
pub fn best_period(subsystem: Subsystem, overhead: Size) -> PositiveTicks {
  claim if succeeds { subsystem.allows(result) }
  claim every rival: Supply {
    if succeeds and is_usable(subsystem, overhead, rival) {
      any chosen: Supply {
        chosen.period == result
          and is_usable(subsystem, overhead, chosen)
          and is_nearly_as_cheap(chosen, rival, overhead)
      }
    }
  }

  claim if succeeds and result != subsystem.periods.longest {
    any chosen: Supply {
      chosen.period == result and is_usable(subsystem, overhead, chosen)
    }
  }

  prove every rival: Supply {
    if is_usable(subsystem, overhead, rival) {
      subsystem.workload.work.value() <= subsystem.workload.hyperperiod.value()
    }
  } by {
    passing_keeps_up(subsystem, rival)
  }

  shortest = subsystem.periods.shortest
  longest = subsystem.periods.longest
  if shortest == longest or not subsystem.workload.fits_processor() { return longest }
  chosen = match subsystem.policy {
    :edf => choose_for_edf(subsystem, overhead)
    :rm | :dm | :fp => sweep_periods(subsystem, overhead, quick: none)
  }

  chosen?.period else longest
}

fn choose_for_edf(subsystem: Subsystem, overhead: Size) -> Supply? {
  proved require subsystem.policy == :edf
  claim if succeeds { is_good_answer(subsystem, overhead, result) }

  quick = QuickSearch { subsystem, overhead, cutoff: edf.quick_cutoff(subsystem.workload) }
  found = try (quick.near_the_load() else sweep_periods(subsystem, overhead, quick))
  quick.swap_if_slow(found)
}

fn is_cheaper(one: Supply, other: Supply, overhead: Size) -> Bool {
  i128(one.budget + overhead) * other.period < i128(other.budget + overhead) * one.period
}
