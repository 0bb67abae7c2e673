import ./model { task }

fn ranking(policy: Policy) -> Text {
  tasks = [task("a", 1, 30, 5), task("b", 1, 20, 20), task("c", 1, 10, 10), task("d", 1, 20, 10)]
  Subsystem.new("team", policy, tasks).workload.tasks.map(each => each.name).join("")
}

test "each policy ranks its tasks, and leaves ties as they were listed" {
  expect ranking(:rm) == "cbda"
  expect ranking(:dm) == "acdb"
  expect ranking(each(:fp, :edf)) == "abcd"
}

fn least_budget(policy: Policy) -> Int? {
  subsystem = Subsystem.new("team", policy, [task("slow", 30, 120), task("quick", 30, 70)])
  subsystem.least_supply(Supply { period: 50, budget: 0 })?.budget
}

test "the same tasks need different budgets under different policies" {
  expect least_budget(:edf) == 38
  expect least_budget(:rm) == 43
  expect least_budget(:fp) == 47
}
