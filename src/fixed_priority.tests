import random
import ./model { draw_tasks, first_late_task, most_delay, task, with_holds }

test "two tasks, worked by hand" {
  // With 4 in every 5, the first 12 ticks give 8, and b needs 3 of its own and 6 of a's.
  tasks = [task("a", 3, 7), task("b", 3, 12)]
  expect least_supply(tasks, Supply { period: 5, budget: 1 }) == Supply { period: 5, budget: 5 }
  expect bottleneck(tasks, Quota { period: 5, budget: 4 })
    == Bottleneck { task: "b", interval: :ticks(12, 9) }
}

test "the interval that matters can end before the deadline" {
  tasks = [task("a", 20, 100), task("b", 21, 105)]
  expect least_supply(tasks, Supply { period: 10, budget: 1 })?.budget == 5
  expect bottleneck(tasks, Quota { period: 10, budget: 4 })
    == Bottleneck { task: "b", interval: :ticks(100, 41) }
}

test "a task is blocked by the longest hold below it, and not by its own or one above" {
  tasks = [
    Task { ..task("a", 9, 100), hold: 9 },
    Task { ..task("b", 8, 100, 19), hold: 8 },
    Task { ..task("c", 3, 100), hold: 3 },
    Task { ..task("d", 4, 100), hold: 4 },
  ]

  expect bottleneck(tasks, Quota { period: 1, budget: 1 })
    == Bottleneck { task: "b", interval: :ticks(19, 20), blocking: 3 }
}

test "budgets and bottlenecks agree with the plain version" {
  var rng = random.new(1)
  may_hold = each(false, true)
  for _ in 0..2000 {
    var tasks = draw_tasks(edit rng)
    if may_hold { tasks = with_holds(edit rng, tasks) }
    period = 1 + rng.below(12)
    least = least_supply(tasks, Supply { period, budget: 0 })
    for budget in 0..=period {
      late = first_late_task(tasks, period, budget)
      expect (late is none) == (least is some(found) and budget >= found.budget)
      named = bottleneck(tasks, Quota { period, budget })
      expect named?.task == late
      expect named?.blocking
        == tasks.find_where(one => late == one.name).map(rank => most_delay(tasks[rank + 1..]))
      if named?.interval is some(:ticks(length, work)) {
        expect Supply { period, budget }.least_in(length) < work
        if least is some(found) and found.budget == budget + 1 {
          expect work <= found.least_in(length)
        }
      }
    }
  }
}

test "tasks that saturate the supply aren't followed to a distant deadline" {
  tasks = [task("a", 1, 3), task("b", 2, 3), task("background", 1, 1_000_000_000_000)]
  expect least_supply(tasks, Supply { period: 9, budget: 0 }) is none
  expect bottleneck(tasks, Quota { period: 9, budget: 9 })?.task == "background"
}
