// Gives each subsystem its budget, and decides whether the parent can honor them all.
import parallel
import ./description { System }
import ./edf
import ./parent { Parent }
import ./period_search { best_period }
import ./subsystem { Subsystem }
import ./supply { Supply, Ticks }
import ./workload { Bottleneck, Workload }

pub type Sizing =
  | fits(least: Supply, Bottleneck)       // with where one tick less fails
  | cannot_fit(most: Supply, Bottleneck)  // with where the most that switching leaves fails

pub type Verdict = accepted(load: Workload, Parent) | overloaded(load: Workload) | some_cannot_fit

// There's a sizing for each subsystem, in order.
pub data Plan { sizings: List<Sizing>, verdict: Verdict }

pub data Undecided { subsystem: Text, supply: Supply }

// The budget passes the supply test, and one tick less fails it.
pub spec fn is_exact(subsystem: Subsystem, sizing: Sizing) -> Bool {
  :fits(least, _) = sizing else return true
  subsystem.passes(least.period, least.budget)
    and not subsystem.passes(least.period, least.budget - 1)
}

pub fn Plan.new(system: System) -> Plan fails Undecided {
  claim if succeeds {
    result.sizings.size == system.subsystems.size
      and every at, subsystem in system.subsystems { is_exact(subsystem, result.sizings[at]) }
  }

  // The parent that runs an accepted system has exactly the budgets that the teams are told.
  claim if succeeds and result.verdict is :accepted(_, scheduler) {
    scheduler.supplies().size == result.sizings.size and every at, sizing in result.sizings {
      sizing is :fits(least, _) and scheduler.supplies()[at] == least
    }
  }

  sizings = parallel.map(system.subsystems, subsystem => {
    size(subsystem, system.switch_cost) catch edf.Undecided { supply } {
      fail Undecided { subsystem: subsystem.name, supply }
    }
  })

  supplies = fitting_supplies(sizings)
  if supplies.size < sizings.size { return Plan { sizings, verdict: :some_cannot_fit } }
  load = parent.load(supplies, system.switch_cost)
  admitted = Parent.admit(supplies, system.switch_cost)
    else return Plan { sizings, verdict: :overloaded(load) }
  Plan { sizings, verdict: :accepted(load, admitted) }
}

fn fitting_supplies(sizings: [Sizing]) -> List<Supply> {
  sizings.filter_map(sizing => if sizing is :fits(supply, _) { some(supply) } else { none })
}

fn size(subsystem: Subsystem, switch_cost: Ticks) -> Sizing {
  claim if succeeds { is_exact(subsystem, result) }

  overhead = parent.overhead(switch_cost)
  period = best_period(subsystem, overhead)
  if subsystem.least_supply(Supply { period, budget: 0 }) is some(least)
      and least.gap() >= overhead {
    return :fits(least, where_it_fails(subsystem, Supply { period, budget: least.budget - 1 }))
  }

  most = Supply { period, budget: max(period - overhead, 0) }
  :cannot_fit(most, where_it_fails(subsystem, most))
}

fn where_it_fails(subsystem: Subsystem, short: Supply) -> Bottleneck {
  subsystem.bottleneck(short) else panic("a budget below the least one fails")
}
