import random
import ./model { coprime_tenths, draw_tasks, task }

test "the load is exact" {
  workload = Workload.new([task("a", 1, 4), task("b", 1, 6), task("c", 2, 6)])
  expect "{workload.work}/{workload.hyperperiod}" == "9/12"
  expect workload.sustaining_budget(8) == 7
  expect workload.sustaining_budget(9) == 7
  expect workload.sustaining_budget(1) == 1
}

test "the hyperperiod is the least that every period divides" (seed: u32) {
  var rng = random.new(seed), least = 1
  tasks = draw_tasks(edit rng)
  while tasks.any(each => least % each.period != 0) { least += 1 }
  expect Workload.new(tasks).hyperperiod.to_int() == least
}

test "a full processor fits, and a trillionth more doesn't" {
  full = Workload.new(coprime_tenths(10))
  expect full.hyperperiod.to_i128() is none
  expect full.sustaining_budget(50) == 50

  over = Workload.new(coprime_tenths(10) + [task("straw", 1, 1_000_000_000_000)])
  expect not over.fits_processor() and over.sustaining_budget(50) is none
}
