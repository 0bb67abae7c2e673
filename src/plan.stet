// Gives each subsystem its budget, and decides whether the parent can honor them all.
import parallel
import ./description { System }
import ./edf
import ./holdup { Holdup, holds_fit, is_first_holdup }
import ./parent { Parent }
import ./period_search { best_period, is_nearly_as_cheap, is_usable }
import ./subsystem { Subsystem, better_supply_passes, empty_budget_fails }
import ./supply { PositiveTicks, Quota, Supply, Ticks }
import ./workload { Bottleneck, Workload }

pub type Sizing =
  | fits(least: Quota, Bottleneck)       // with where one tick less fails
  | cannot_fit(most: Quota, Bottleneck)  // with where the most that switching leaves fails

pub type Verdict =
  | accepted(load: Workload, Parent)
  | overloaded(load: Workload)
  | held_up(Holdup)
  | some_cannot_fit

// There's a sizing for each subsystem, in order.
pub data Plan { sizings: List<Sizing>, verdict: Verdict }

pub type Undecided { pub readonly subsystem: Subsystem, tested: Supply }

// What can't be shown to be either enough or too little. A budget is a whole one.
pub type Question = budget(ticks: Int, period: PositiveTicks) | whole_processor

// A supply with no gaps is the same at every period.
pub fn Undecided.question(self) -> Question {
  if @tested.gap() == 0 { return :whole_processor }
  :budget(@subsystem.budget_for(@tested), @tested.period)
}

// A budget leaves room for two switches and passes the supply test, and one tick less fails it.
// With no budget, all that two switches leave fails it. Either way, it fails where the team is
// told.
pub spec fn is_exact(subsystem: Subsystem, switch_cost: Ticks, sizing: Sizing) -> Bool {
  match sizing {
    :fits(least, found) => 1 <= least.budget <= least.period - 2 * switch_cost
      and subsystem.is_enough(least)
      and (every less in 0..least.budget {
        not subsystem.is_enough(Quota { ..least, budget: less })
      })
      and subsystem.fails_at(Quota { ..least, budget: least.budget - 1 }, found)
    :cannot_fit(most, found) => most.budget == max(most.period - 2 * switch_cost, 0)
      and not subsystem.is_enough(most)
      and subsystem.fails_at(most, found)
  }
}

// Whether the period is allowed and has room for `switching`, and the whole budget is enough.
pub spec fn would_do(subsystem: Subsystem, switching: Int, quota: Quota) -> Bool {
  subsystem.allows(quota.period) and quota.gap() >= switching and subsystem.is_enough(quota)
}

// Whether the rival would save at most a thousandth of the chosen quota's share.
pub spec fn is_within_a_thousandth(chosen: Quota, rival: Quota, switching: Int) -> Bool {
  999 * (chosen.budget + switching) * rival.period
    <= 1000 * (rival.budget + switching) * chosen.period
}

// A subsystem has a budget if any allowed period has room for one, and no other would save more
// than a thousandth of its share. Otherwise it's told of its longest period.
pub spec fn is_well_chosen(subsystem: Subsystem, switch_cost: Ticks, sizing: Sizing) -> Bool {
  switching = 2 * switch_cost
  match sizing {
    :fits(least, _) => subsystem.allows(least.period) and every rival: Quota {
      if would_do(subsystem, switching, rival) { is_within_a_thousandth(least, rival, switching) }
    }
    :cannot_fit(most, _) => most.period == subsystem.periods.longest
      and every rival: Quota { not would_do(subsystem, switching, rival) }
  }
}

pub spec fn Sizing.quota(self) -> Quota {
  match self {
    :fits(quota, _) | :cannot_fit(quota, _) => quota
  }
}

pub spec fn Plan.quotas(self) -> [Quota] { @sizings.map(sizing => sizing.quota()) }

// It has no clock, so a description has the same plan however fast or busy the machine is.
pub fn Plan.new(system: System) -> Plan fails Undecided uses nothing {
  spec delays = system.subsystems.map(subsystem => subsystem.set_aside())
  claim if succeeds {
    result.sizings.size == system.subsystems.size and every at, subsystem in system.subsystems {
      is_exact(subsystem, system.switch_cost, result.sizings[at])
        and is_well_chosen(subsystem, system.switch_cost, result.sizings[at])
    }
  }

  // A system is rejected only if a subsystem has no budget, or else the budgets don't fit together,
  // or else a hold would delay them too long.
  claim if succeeds {
    (result.verdict is :some_cannot_fit)
      == result.sizings.any(sizing => sizing is :cannot_fit(_, _))
  }

  claim if succeeds and result.verdict is not :some_cannot_fit {
    (result.verdict is :overloaded(_)) != parent.all_fit(result.quotas(), system.switch_cost)
  }

  claim if succeeds and result.verdict is :held_up(found) {
    is_first_holdup(result.quotas(), delays, system.switch_cost, found)
  }

  claim if succeeds and result.verdict is :accepted(_, _) {
    holds_fit(result.quotas(), delays, system.switch_cost)
  }

  // The parent that runs an accepted system has exactly the budgets that the teams are told.
  claim if succeeds and result.verdict is :accepted(_, scheduler) {
    scheduler.now == 0
      and not scheduler.is_held()
      and scheduler.switch_cost == system.switch_cost
      and scheduler.delays == delays
      and scheduler.quotas().size == result.sizings.size
      and every at, sizing in result.sizings {
        sizing is :fits(least, _) and scheduler.quotas()[at] == least
      }
  }

  sizings = parallel.map(system.subsystems, subsystem => {
    size(subsystem, system.switch_cost) catch edf.Undecided { supply } {
      fail Undecided { subsystem, tested: supply }
    }
  })

  quotas = fitting_quotas(sizings)
  if quotas.size < sizings.size { return Plan { sizings, verdict: :some_cannot_fit } }
  var (load, admitted) = match Parent.admit(quotas, system.switch_cost) {
    :admitted(share, scheduler) => (share, scheduler)
    :overloaded(share) => return Plan { sizings, verdict: :overloaded(share) }
    :no_room_to_switch => panic("each budget was sized with room for its switches")
  }

  if admitted.allow(system.subsystems.map(subsystem => subsystem.set_aside())) is some(found) {
    return Plan { sizings, verdict: :held_up(found) }
  }

  Plan { sizings, verdict: :accepted(load, admitted) }
}

fn fitting_quotas(sizings: [Sizing]) -> List<Quota> {
  claim (result.size < sizings.size) == sizings.any(sizing => sizing is :cannot_fit(_, _))
  claim result.size < sizings.size or result == sizings.map(sizing => sizing.quota())

  sizings.filter_map(sizing => if sizing is :fits(quota, _) { some(quota) } else { none })
}

fn size(subsystem: Subsystem, switch_cost: Ticks) -> Sizing {
  claim if succeeds { is_exact(subsystem, switch_cost, result) }
  claim if succeeds { is_well_chosen(subsystem, switch_cost, result) }

  // The search for a least budget can take ages or give up, so a refusal never waits for one.
  claim before Subsystem.least_supply(_, _) {
    any quota: Quota { would_do(subsystem, 2 * switch_cost, quota) }
  }

  switching = parent.switching(switch_cost)
  longest = subsystem.periods.longest
  most = Quota { period: longest, budget: max(longest - switching, 0) }
  proof longest_has_most_room(subsystem, most, switching)
  if subsystem.bottleneck(most) is some(found) { return :cannot_fit(most, found) }

  // What's set aside is paid for in every period and supplies nothing, just as the switches are.
  overhead = switching + subsystem.set_aside()
  period = best_period(subsystem, overhead)
  tested = subsystem.least_supply(Supply { period, budget: 0 })
    else panic("the best period has room, since the longest does")
  least = Quota { period, budget: subsystem.budget_for(tested) }
  proof empty_budget_fails(subsystem, period)
  proof least_is_cheapest(subsystem, tested, overhead)
  proof whole_is_cheapest(subsystem, least, switching)
  :fits(least, where_it_fails(subsystem, Quota { period, budget: least.budget - 1 }))
}

fn where_it_fails(subsystem: Subsystem, short: Quota) -> Bottleneck {
  proved require not subsystem.is_enough(short)
  claim if succeeds { subsystem.fails_at(short, result) }

  subsystem.bottleneck(short) else panic("a budget below the least one fails")
}

// One supply test decides whether any allowed period has room for a budget.
proof fn longest_has_most_room(subsystem: Subsystem, most: Quota, switching: Size) {
  require most.period == subsystem.periods.longest, most.budget == max(most.period - switching, 0)

  spec set_aside = subsystem.set_aside()
  claim subsystem.is_enough(most) == would_do(subsystem, switching, most)
  claim if would_do(subsystem, switching, most) {
    is_usable(subsystem, switching + set_aside, most.less(set_aside))
  }

  claim every rival: Quota {
    if would_do(subsystem, switching, rival) { would_do(subsystem, switching, most) }
  } by {
    empty_budget_fails(subsystem, rival.period)
    better_supply_passes(subsystem, rival.less(set_aside), most.less(set_aside))
  }

  empty_budget_fails(subsystem, most.period)
}

proof fn least_is_cheapest(subsystem: Subsystem, least: Supply, overhead: Size) {
  require least.budget >= 1, not subsystem.passes(least.period, least.budget - 1)
  claim every budget in 0..least.budget { not subsystem.passes(least.period, budget) } by {
    better_supply_passes(
      subsystem,
      Supply { ..least, budget },
      Supply { ..least, budget: least.budget - 1 },
    )
  }

  claim every other: Supply {
    every rival: Supply {
      if other.period == least.period
          and other.budget >= least.budget
          and is_nearly_as_cheap(other, rival, overhead) {
        is_nearly_as_cheap(least, rival, overhead)
      }
    }
  }
}

// What holds of the part of a budget that's tested holds of the whole.
proof fn whole_is_cheapest(subsystem: Subsystem, least: Quota, switching: Size) {
  spec set_aside = subsystem.set_aside()

  require least.budget > set_aside
  require every budget in 0..least.budget - set_aside { not subsystem.passes(least.period, budget) }
  require every rival: Supply {
    if is_usable(subsystem, switching + set_aside, rival) {
      is_nearly_as_cheap(least.less(set_aside), rival, switching + set_aside)
    }
  }

  claim every budget in 0..least.budget { not subsystem.is_enough(Quota { ..least, budget }) }
  claim every rival: Quota {
    if would_do(subsystem, switching, rival) { is_within_a_thousandth(least, rival, switching) }
  } by {
    empty_budget_fails(subsystem, rival.period)
  }
}
