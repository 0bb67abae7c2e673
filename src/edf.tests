import random
import ./model { coprime_tenths, draw_tasks, edf_blocking, first_short_interval, task, with_holds }

fn least_budget(tasks: [Task], period: Int) -> Int? {
  least_supply(Workload.new(tasks), Supply { period, budget: 0 })?.budget
}

test "two tasks, worked by hand" {
  // 9 ticks are due within 14, where 3 in every 5 gives 6, and 4 gives 10.
  expect least_budget([task("a", 3, 7), task("b", 3, 12)], 5) == 4
}

test "budgets agree with the plain version" {
  var rng = random.new(2)
  may_hold = each(false, true)
  for _ in 0..1000 {
    var tasks = draw_tasks(edit rng)
    if may_hold { tasks = with_holds(edit rng, tasks) }
    period = 1 + rng.below(12)
    if least_budget(tasks, period) is some(budget) {
      expect first_short_interval(tasks, period, budget) is none
      expect first_short_interval(tasks, period, budget - 1) is not none
    } else {
      expect first_short_interval(tasks, period, period) is not none
    }
  }
}

test "a vast hyperperiod isn't walked" {
  expect least_budget(coprime_tenths(9), 100) == 91
  expect least_budget(coprime_tenths(10), 100) == 100
}

test "a case that can't be settled isn't guessed" {
  var tasks = coprime_tenths(10)
  tasks[0].deadline -= 1
  expect least_budget(tasks, 100) fails Undecided { .. }
}

test "a quick test gives up at its cutoff, on a case that can be decided" {
  workload = Workload.new(coprime_tenths(9))
  floor = Supply { period: 100, budget: 0 }
  expect quick_supply(workload, floor, quick_cutoff(workload))?.budget == 91
  expect quick_supply(workload, floor, Cutoff { soonest: 0 }) is none
}

test "the bottleneck is the plain version's first short interval, and its task is due then" {
  var rng = random.new(3)
  may_hold = each(false, true)
  for _ in 0..1000 {
    var tasks = draw_tasks(edit rng)
    if may_hold { tasks = with_holds(edit rng, tasks) }
    period = 1 + rng.below(12)
    supply = Supply { period, budget: rng.below(period + 1) }
    named = bottleneck(Workload.new(tasks), supply)
    length = first_short_interval(tasks, period, supply.budget) else {
      expect named is none
      continue
    }

    var work = edf_blocking(tasks, length)
    expect named?.blocking == work
    for each in tasks {
      for _ in each.deadline..=length by each.period { work += each.cost }
    }

    expect named?.interval == :ticks(length, work)
    expect tasks.any(
      each => named?.task == each.name and (length - each.deadline) % each.period == 0
    )
  }
}

test "of tasks that are due together, the heaviest is named" {
  workload = Workload.new([task("light", 1, 10), task("heavy", 3, 10), task("later", 9, 20)])
  expect bottleneck(workload, Supply { period: 4, budget: 1 })
    == Bottleneck { task: "heavy", interval: :ticks(10, 4) }
}

test "a hold blocks the intervals in which another task is due, and its own isn't" {
  whole = Supply { period: 1, budget: 1 }
  holder = Task { ..task("holder", 9, 100), hold: 9 }
  expect bottleneck(Workload.new([holder, task("quick", 2, 10)]), whole) is none
  expect bottleneck(Workload.new([holder, task("quick", 3, 10)]), whole)
    == Bottleneck { task: "quick", interval: :ticks(10, 11), blocking: 8 }
  expect bottleneck(Workload.new([holder, task("slow", 91, 100)]), whole) is none
}

test "a supply that equals the load fails over the hyperperiod" {
  expect bottleneck(Workload.new(coprime_tenths(9)), Supply { period: 100, budget: 90 })
    == Bottleneck { task: "p10007", interval: :hyperperiod }
}

test "a supply that falls behind is followed for exactly a million of the shortest periods" {
  // The slow task's first job is too much for what the fast one leaves.
  short = Supply { period: 10, budget: 3 }
  fast = task("fast", 200, 1000)
  within = Workload.new([fast, task("slow", 150_000_000, 1_000_000_000)])
  expect bottleneck(within, short)?.interval == :ticks(1_000_000_000, 350_000_000)
  beyond = Workload.new([fast, task("slow", 150_000_000, 1_000_000_001)])
  expect bottleneck(beyond, short) == Bottleneck { task: "fast", interval: :hyperperiod }
}

test "a supply that keeps up is told of its shortest failing interval, however long" {
  workload =
    Workload.new([task("fast", 200, 1000), task("slow", 300_000_000, 9_000_000_000, 2_000_000_000)])
  expect bottleneck(workload, Supply { period: 10, budget: 3 })?.interval
    == :ticks(2_000_000_000, 700_000_000)
}

test "tasks that fill the processor aren't followed to a distant deadline" {
  workload = Workload.new([task("busy", 3, 3), task("background", 1, 1_000_000_000_000)])
  expect bottleneck(workload, Supply { period: 9, budget: 9 })
    == Bottleneck { task: "busy", interval: :hyperperiod }
}

// Through the command it takes 9.3 million of these tasks, at their first deadline.
test "a demand that outgrows 64 bits is a shortfall" {
  tasks = List.filled(10, task("t", 1_000_000_000_000, 1_000_000_000_000))
  end = 1_000_000_000_000_000_000
  expect last_shortfall(tasks, Supply { period: 1, budget: 1 }, 0, end) == end
}
