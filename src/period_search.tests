import random
import ./model {
  coprime_tenths, draw_tasks, spread_tasks, task, undecidable_period, undecidable_tasks,
}
import ./subsystem { Periods, Policy }
import ./supply { Quota }
import ./workload { Task }

// The ticks taken in each period, if they fit.
fn taken(subsystem: Subsystem, period: Int, overhead: Int) -> Int? {
  least = try subsystem.least_supply(Supply { period, budget: 0 })
  if least.budget + overhead <= period { least.budget + overhead } else { none }
}

fn expect_best(subsystem: Subsystem, overhead: Int, up_to: Int) {
  chosen = best_period(subsystem, overhead)
  expect subsystem.periods.shortest <= chosen <= subsystem.periods.longest
  chosen_ticks = taken(subsystem, chosen, overhead)
  for period in subsystem.periods.shortest..=min(subsystem.periods.longest, up_to) {
    rival = taken(subsystem, period, overhead) else continue
    expect chosen_ticks is some(ticks) and ticks * period * 999 <= rival * chosen * 1000
  }
}

test "no other period saves more than a thousandth" {
  var rng = random.new(4)
  for _ in 0..200 {
    shortest = 1 + rng.below(10)
    range = Periods { shortest, longest: shortest + rng.below(20) }
    periods = if rng.below(2) == 0 { range } else { Periods {} }
    policy = Policy.all[rng.below(4)]
    expect_best(
      Subsystem.new("team", policy, draw_tasks(edit rng), periods),
      rng.below(4),
      up_to: 80,
    )
  }
}

test "nor does one when ticks are fine enough for the sweep to skip most periods" {
  var rng = random.new(5)
  for round in 0..12 {
    var tasks = List<Task>()
    for _ in 0..3 {
      tasks.push(task("t", 200 + rng.below(300), 3000 + rng.below(9000)))
    }

    expect_best(Subsystem.new("team", Policy.all[round % 2], tasks), round / 2 * 3, up_to: 3000)
  }
}

test "dearer switching calls for a longer period" {
  subsystem = Subsystem.new("team", :edf, [task("a", 100, 1000), task("b", 300, 2500)])
  expect best_period(subsystem, 0) < best_period(subsystem, 4) < best_period(subsystem, 100)
}

test "a subsystem that needs the whole processor gets a short period, if switching is free" {
  subsystem = Subsystem.new("team", :edf, coprime_tenths(10))
  expect best_period(subsystem, 0) == 1
  expect best_period(subsystem, 2) == subsystem.periods.longest
}

// Forty tasks that take just under 80% of the processor, with the shortest period given.
fn loaded_team(first: Int, periods: Periods = Periods {}) -> Subsystem {
  tasks = spread_tasks(40, first, step: first / 5 + 1, thousandths: 800)
  Subsystem.new("team", :edf, tasks, periods)
}

test "a budget that only the load sets gets about the shortest period that's cheap enough" {
  // Two switches are a thousandth of the load's share of 50000 ticks.
  subsystem = loaded_team(100_003)
  chosen = best_period(subsystem, 40)
  expect 50_000 <= chosen <= 70_000
  expect taken(subsystem, chosen, 40) is some(ticks) and 999 * ticks <= 800 * chosen
}

test "a range is kept to, and a period whose load is a hair below a tick is passed over" {
  // At a multiple of 5, the load is within a millionth of a tick of the budget.
  periods = Periods { shortest: 10_000, longest: 10_004 }
  subsystem = loaded_team(100_000_000_003, periods)
  expect best_period(subsystem, 0) == 10_004
}

test "where even that period is slow, one is chosen at which a deadline sets the budget" {
  subsystem = loaded_team(100_000_007)
  period = best_period(subsystem, 40_000)
  ticks = taken(subsystem, period, 40_000) else panic("the tasks fit")
  expect 999 * ticks <= 800 * period
  short = Quota { period, budget: ticks - 40_000 - 1 }
  expect subsystem.bottleneck(short)?.interval == :ticks(100_000_007, 2_000_000)
}

test "the longest period is chosen if it's quick, and the shortest would be undecided" {
  periods = Periods { shortest: undecidable_period, longest: 2_000_000_000 }
  subsystem = Subsystem.new("team", :edf, undecidable_tasks(), periods)
  expect best_period(subsystem, 0) == periods.longest
}
