import random
import ./model { coprime_tenths, draw_tasks, first_short_interval, task }

fn least_budget(tasks: [Task], period: Int) -> Int? {
  least_supply(Workload.new(tasks), Supply { period, budget: 0 })?.budget
}

test "two tasks, worked by hand" {
  // 9 ticks are due within 14, where 3 in every 5 gives 6, and 4 gives 10.
  expect least_budget([task("a", 3, 7), task("b", 3, 12)], 5) == 4
}

test "budgets agree with the plain version" {
  var rng = random.new(2)
  for _ in 0..1000 {
    tasks = draw_tasks(edit rng)
    period = 1 + rng.below(12)
    if least_budget(tasks, period) is some(budget) {
      expect first_short_interval(tasks, period, budget) is none
      expect first_short_interval(tasks, period, budget - 1) is not none
    } else {
      expect first_short_interval(tasks, period, period) is not none
    }
  }
}

test "a vast hyperperiod isn't walked" {
  expect least_budget(coprime_tenths(9), 100) == 91
  expect least_budget(coprime_tenths(10), 100) == 100
}

test "a case that can't be settled isn't guessed" {
  var tasks = coprime_tenths(10)
  tasks[0].deadline -= 1
  expect least_budget(tasks, 100) fails Undecided { .. }
}
