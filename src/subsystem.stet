// One team's tasks under that team's policy.
import ./edf
import ./fixed_priority
import ./supply {
  Count, PositiveTicks, Quota, Supply, Ticks, half_the_period_supplies_more, max_ticks,
  shorter_gaps_supply_more, worst_supply,
}
import ./workload { Bottleneck, Task, Workload, find_longest_delay, longest_delay }

part proofs/subsystem

pub type Policy =
  | edf  // earliest deadline first
  | rm   // rate monotonic: the shortest period has the highest priority
  | dm   // deadline monotonic: the shortest deadline has
  | fp   // fixed priorities, in the order listed

// The periods that a subsystem's budget may have.
pub data Periods { shortest: PositiveTicks = 1, longest: PositiveTicks = max_ticks }
  where shortest <= longest

pub type Subsystem {
  pub readonly name: Text,
  pub readonly policy: Policy,
  pub readonly periods: Periods,
  // Its tasks are in order of priority, with ties as they were listed.
  pub readonly workload: Workload,
}
  claim not @workload.tasks.is_empty()

// Whether the policy puts one task ahead of another, wherever they're listed.
pub spec fn outranks(policy: Policy, one: Task, other: Task) -> Bool {
  match policy {
    :rm => one.period < other.period
    :dm => one.deadline < other.deadline
    :edf | :fp => false
  }
}

pub fn Subsystem.new(
  name: Str,
  policy: Policy,
  take tasks: List<Task>,
  periods: Periods = Periods {},
) -> Subsystem {
  require not tasks.is_empty()
  claim result.name == name, result.policy == policy, result.periods == periods

  // It has just the tasks that were described, in the policy's order, with ties as they were
  // listed.
  claim is_permutation(result.workload.tasks, tasks)
  claim result.workload.tasks.sorted((one, other) => outranks(policy, one, other))
  claim match policy {
    :rm | :dm =>
      keeps_ties(result.workload.tasks, tasks, (one, other) => outranks(policy, one, other))
    :edf | :fp => result.workload.tasks == tasks
  }

  match policy {
    :rm => tasks.sort_by(task => task.period)
    :dm => tasks.sort_by(task => task.deadline)
    :edf | :fp => {}
  }

  Subsystem { name, policy, periods, workload: Workload.new(tasks) }
}

pub spec fn Subsystem.allows(self, period: Int) -> Bool {
  @periods.shortest <= period <= @periods.longest
}

pub fn Subsystem.has_hold(self) -> Bool { @workload.tasks.any(task => task.hold > 0) }

// The end of each budget, which may be wasted by a job that's waiting to hold.
pub fn Subsystem.set_aside(self) -> Ticks {
  claim result == longest_delay(@workload.tasks)
  claim never panics

  find_longest_delay(@workload.tasks)
}

// The part of a quota that the supply test counts on.
pub fn Subsystem.supply_from(self, quota: Quota) -> Supply { quota.less(@set_aside()) }

// The whole budget that it takes to give this supply. It may not fit in the period.
pub fn Subsystem.budget_for(self, supply: Supply) -> Int { supply.budget + @set_aside() }

// The supply test, for a whole budget.
pub spec fn Subsystem.is_enough(self, quota: Quota) -> Bool {
  @passes(quota.period, max(quota.budget - longest_delay(@workload.tasks), 0))
}

// The same, for the part of a budget that isn't set aside.
pub spec fn Subsystem.passes(self, period: Int, budget: Int) -> Bool {
  match @policy {
    :edf => edf.passes(@workload.tasks, period, budget)
    :rm | :dm | :fp => fixed_priority.passes(@workload.tasks, period, budget)
  }
}

// Whether a whole budget fails the supply test at this task and interval, as the policy has it.
pub spec fn Subsystem.fails_at(self, short: Quota, found: Bottleneck) -> Bool {
  set_aside = longest_delay(@workload.tasks)
  match @policy {
    :edf => edf.fails_at(@workload, short.less(set_aside), found)
    :rm | :dm | :fp => fixed_priority.fails_at(@workload.tasks, short, set_aside, found)
  }
}

// Raises the budget of `floor` just until it passes. Returns none if even the whole period fails.
pub fn Subsystem.least_supply(self, floor: Supply) -> Supply? {
  claim if succeeds and result is some(found) {
    found.period == floor.period
      and @passes(floor.period, found.budget)
      and (found == floor or not @passes(floor.period, found.budget - 1))
  }

  claim if succeeds and result is none { not @passes(floor.period, floor.period) }

  match @policy {
    :edf => edf.least_supply(@workload, floor)
    :rm | :dm | :fp => fixed_priority.least_supply(@workload.tasks, floor)
  }
}

// Returns where a whole budget fails, or none if it's enough.
pub fn Subsystem.bottleneck(self, short: Quota) -> Bottleneck? {
  claim if succeeds { (result is none) == @is_enough(short) }
  claim if succeeds and result is some(found) { @fails_at(short, found) }

  match @policy {
    :edf => edf.bottleneck(@workload, @supply_from(short))
    :rm | :dm | :fp => fixed_priority.bottleneck(@workload.tasks, short, @set_aside())
  }
}
