import random
import ./description { parse }
import ./model { draw_tasks, first_late_task, first_short_interval, most_delay, task, with_holds }
import ./subsystem { Periods, Policy }

// Each needs 3 ticks in every 10, for a task that's due after 25.
fn twins(switch_cost: Int) -> Plan {
  team = "edf period 10\ntask t cost 4 period 100 deadline 25"
  Plan.new(parse("switch {switch_cost}\nsubsystem a {team}\nsubsystem b {team}"))
}

test "a system that exactly fills the processor is accepted" {
  plan = twins(switch_cost: 1)
  expect plan.verdict is :accepted(_, _)
  expect plan.sizings[1]
    == :fits(Quota { period: 10, budget: 3 }, Bottleneck { task: "t", interval: :ticks(25, 4) })
}

test "switching can overload a system whose budgets would fit" {
  expect twins(switch_cost: 2).verdict is :overloaded(_)
}

test "a hold is only blamed if every subsystem has a budget, and they fit together" {
  holder = "subsystem a rm period 100\ntask t cost 20 period 500 hold 20"
  verdicts = [4, 19, 30].map(
    cost => Plan.new(
      parse("switch 1\n{holder}\nsubsystem b rm period 10\ntask t cost {cost} period 30")
    ).verdict
  )

  expect verdicts is [:held_up(_), :overloaded(_), :some_cannot_fit]
}

test "switching can leave too little of a period, or none of it" {
  plan = twins(switch_cost: 4)
  expect plan.verdict is :some_cannot_fit
  expect plan.sizings[0] is :cannot_fit(Quota { period: 10, budget: 2 }, _)
  expect twins(switch_cost: 6).sizings[0] is :cannot_fit(Quota { period: 10, budget: 0 }, _)
}

test "tasks that overload a whole processor get no budget" {
  policy = each("edf", "rm")
  system = parse("switch 0\nsubsystem a {policy}\ntask x cost 3 period 5\ntask y cost 3 period 6")
  expect Plan.new(system).sizings[0] is :cannot_fit(most, _) and most.gap() == 0
}

test "tasks that fill the processor, and so leave no time to switch, get no budget" {
  halves = """
    task a cost 1000000007 period 2000000014 deadline 2000000013
    task b cost 1000000009 period 2000000018
    """

  quarters = """
    task a cost 4167 period 16668 deadline 16660
    task b cost 5003 period 20012
    task c cost 5333 period 21332
    task d cost 25013 period 100052
    """

  system = parse("switch 20\nsubsystem a edf {each("", "period 1000")}\n{each(halves, quarters)}")
  expect Plan.new(system).sizings[0] is :cannot_fit(most, _) and most.gap() == 40
}

test "any load that's more than switching leaves is refused, however close it is" (seed: u32) {
  var rng = random.new(seed)
  count = 2 + rng.below(4)

  // Rounding the costs down leaves at most 500 ticks in 10^12, and two switches take more.
  switch_cost = 251 + rng.below(1000)
  tasks = List.filled_by(count, number => {
    period = 10_000_000_000 + rng.below(990_000_000_000)
    task("t{number}", period / count, period, period - rng.below(2))
  })

  longest = 10.pow(1 + rng.below(12))
  periods = Periods { shortest: [1, longest][rng.below(2)], longest }
  for policy in Policy.all {
    expect size(Subsystem.new("team", policy, tasks, periods), switch_cost) is :cannot_fit(_, _)
  }
}

// The least whole budget that the plain version of the test allows, with room for two switches.
fn plain_budget(subsystem: Subsystem, period: Int, switch_cost: Int) -> Int? {
  tasks = subsystem.workload.tasks
  for budget in 1..=period - 2 * switch_cost {
    left = max(budget - most_delay(tasks), 0)
    is_enough = if subsystem.policy == :edf {
      first_short_interval(tasks, period, left) is none
    } else {
      first_late_task(tasks, period, left) is none
    }

    if is_enough { return budget }
  }

  none
}

test "with holds, the budget is the plain version's, at its cheapest period" (seed: u32) {
  var rng = random.new(seed)
  tasks = with_holds(edit rng, draw_tasks(edit rng, lightness: 6))
  periods = Periods { shortest: 1 + rng.below(8), longest: 8 + rng.below(12) }
  subsystem = Subsystem.new("team", Policy.all[rng.below(4)], tasks, periods)
  switch_cost = rng.below(3)
  sizing = size(subsystem, switch_cost)
  if sizing is :fits(least, _) {
    expect plain_budget(subsystem, least.period, switch_cost) == least.budget
  }

  for period in periods.shortest..=periods.longest {
    rival = plain_budget(subsystem, period, switch_cost) else continue
    expect sizing is :fits(least, _)
      and (least.budget + 2 * switch_cost) * period <= (rival + 2 * switch_cost) * least.period
  }
}

test "a refusal doesn't count on what's set aside as room for another tick" {
  tasks = "task a cost 20 period 100 hold 2\ntask b cost 70 period 105"
  expect Plan.new(parse("switch 0\nsubsystem s rm period 10\n{tasks}")).sizings[0] == :cannot_fit(
    Quota { period: 10, budget: 10 },
    Bottleneck { task: "b", interval: :ticks(105, 110) },
  )
}
