part of fixed_priority

spec fn is_behind_until(tasks: [Task], supply: Supply, time: Int) -> Bool {
  every earlier in 1..time {
    released(tasks, earlier) > worst_supply(supply.period, supply.budget, earlier)
  }
}

// The times that the search skips can't pass.
proof fn stays_behind(tasks: [Task], supply: Supply, from: Int, last: Int) {
  require from >= 1, is_behind_until(tasks, supply, from)
  require released(tasks, from) > worst_supply(supply.period, supply.budget, last)
  claim is_behind_until(tasks, supply, last + 1)

  prove every time in from..=last {
    released(tasks, time) > worst_supply(supply.period, supply.budget, time)
  }
}

proof fn still_meets_deadline(tasks: [Task], rank: Int, period: Int, smaller: Int, larger: Int) {
  require 0 <= smaller <= larger <= period, meets_deadline(tasks, rank, period, smaller)
  claim meets_deadline(tasks, rank, period, larger)
}
