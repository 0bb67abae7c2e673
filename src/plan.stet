// Gives each subsystem its budget, and decides whether the parent can honor them all.
import parallel
import ./description { System }
import ./edf
import ./parent { Parent }
import ./period_search { best_period }
import ./subsystem { Subsystem, better_supply_passes, empty_budget_fails }
import ./supply { Supply, Ticks }
import ./workload { Bottleneck, Workload }

pub type Sizing =
  | fits(least: Supply, Bottleneck)       // with where one tick less fails
  | cannot_fit(most: Supply, Bottleneck)  // with where the most that switching leaves fails

pub type Verdict = accepted(load: Workload, Parent) | overloaded(load: Workload) | some_cannot_fit

// There's a sizing for each subsystem, in order.
pub data Plan { sizings: List<Sizing>, verdict: Verdict }

pub data Undecided { subsystem: Text, supply: Supply }

// A budget leaves room for two switches and passes the supply test, and one tick less fails it.
// With no budget, all that two switches leave fails it. Either way, it fails where the team is
// told.
pub spec fn is_exact(subsystem: Subsystem, switch_cost: Ticks, sizing: Sizing) -> Bool {
  match sizing {
    :fits(least, found) => 1 <= least.budget <= least.period - 2 * switch_cost
      and subsystem.passes(least.period, least.budget)
      and not subsystem.passes(least.period, least.budget - 1)
      and subsystem.fails_at(Supply { ..least, budget: least.budget - 1 }, found)
    :cannot_fit(most, found) => most.budget == max(most.period - 2 * switch_cost, 0)
      and not subsystem.passes(most.period, most.budget)
      and subsystem.fails_at(most, found)
  }
}

pub spec fn Sizing.supply(self) -> Supply {
  match self {
    :fits(supply, _) | :cannot_fit(supply, _) => supply
  }
}

pub fn Plan.new(system: System) -> Plan fails Undecided {
  claim if succeeds {
    result.sizings.size == system.subsystems.size and every at, subsystem in system.subsystems {
      is_exact(subsystem, system.switch_cost, result.sizings[at])
    }
  }

  // A system is rejected only if a subsystem has no budget, or the budgets don't fit together.
  claim if succeeds {
    (result.verdict is :some_cannot_fit)
      == result.sizings.any(sizing => sizing is :cannot_fit(_, _))
  }

  claim if succeeds and result.verdict is not :some_cannot_fit {
    (result.verdict is :accepted(_, _))
      == parent.all_fit(result.sizings.map(sizing => sizing.supply()), system.switch_cost)
  }

  // The parent that runs an accepted system has exactly the budgets that the teams are told.
  claim if succeeds and result.verdict is :accepted(_, scheduler) {
    scheduler.now == 0
      and scheduler.supplies().size == result.sizings.size
      and every at, sizing in result.sizings {
        sizing is :fits(least, _) and scheduler.supplies()[at] == least
      }
  }

  sizings = parallel.map(system.subsystems, subsystem => {
    size(subsystem, system.switch_cost) catch edf.Undecided { supply } {
      fail Undecided { subsystem: subsystem.name, supply }
    }
  })

  supplies = fitting_supplies(sizings)
  if supplies.size < sizings.size { return Plan { sizings, verdict: :some_cannot_fit } }
  load = parent.load(supplies, system.switch_cost)
  admitted = Parent.admit(supplies, system.switch_cost)
    else return Plan { sizings, verdict: :overloaded(load) }
  Plan { sizings, verdict: :accepted(load, admitted) }
}

fn fitting_supplies(sizings: [Sizing]) -> List<Supply> {
  claim (result.size < sizings.size) == sizings.any(sizing => sizing is :cannot_fit(_, _))
  claim result.size < sizings.size or result == sizings.map(sizing => sizing.supply())

  sizings.filter_map(sizing => if sizing is :fits(supply, _) { some(supply) } else { none })
}

fn size(subsystem: Subsystem, switch_cost: Ticks) -> Sizing {
  claim if succeeds { is_exact(subsystem, switch_cost, result) }

  overhead = parent.overhead(switch_cost)
  period = best_period(subsystem, overhead)
  most = Supply { period, budget: max(period - overhead, 0) }
  proof empty_budget_fails(subsystem, period)
  if subsystem.least_supply(Supply { period, budget: 0 }) is some(least) {
    if least.gap() >= overhead {
      return :fits(least, where_it_fails(subsystem, Supply { period, budget: least.budget - 1 }))
    }

    proof better_supply_passes(subsystem, most, Supply { period, budget: least.budget - 1 })
  }

  proof better_supply_passes(subsystem, most, Supply { period, budget: period })
  :cannot_fit(most, where_it_fails(subsystem, most))
}

fn where_it_fails(subsystem: Subsystem, short: Supply) -> Bottleneck {
  proved require not subsystem.passes(short.period, short.budget)
  claim if succeeds { subsystem.fails_at(short, result) }

  subsystem.bottleneck(short) else panic("a budget below the least one fails")
}
