part of parent

// The slots, taken a tick at a time, leave every period its budget.

spec fn are_in_order(history: [Slot]) -> Bool {
  every later in 0..history.size {
    every earlier in 0..later { history[earlier].end <= history[later].start }
  }
}

proof fn no_tick_is_granted_twice(history: [Slot], at: Int, tick: Int) {
  require are_in_order(history)
  claim 0 <= granted(history, at, tick, tick + 1) <= 1

  last = history.last() else return
  earlier = history[..history.size - 1]
  no_tick_is_granted_twice(earlier, at, tick)
  prove every slot in earlier { slot.end <= last.start }
  prove if last.start <= tick { granted(earlier, at, tick, tick + 1) == 0 }
}

proof fn granted_splits(history: [Slot], at: Int, start: Int, middle: Int, end: Int) {
  require start <= middle <= end
  claim granted(history, at, start, end)
    == granted(history, at, start, middle) + granted(history, at, middle, end)
}

proof fn past_is_as_granted(history: [Slot], at: Int, now: Int, start: Int, end: Int) {
  require are_in_order(history), 0 <= start <= end <= now
  claim available(granted_ticks(history, at, now), start, end) == granted(history, at, start, end)
  decreases end - start

  if start == end { return }
  past_is_as_granted(history, at, now, start, end - 1)
  granted_splits(history, at, start, end - 1, end)
  no_tick_is_granted_twice(history, at, end - 1)
}

proof fn turn_can_finish(servers: [Server], switch_cost: Ticks, now: Int, at: Int) {
  require is_on_track(servers, switch_cost, now), 0 <= at < servers.size
  claim servers[at].left <= servers[at].deadline - now

  time = servers[at].deadline
  prove all_owed(servers, switch_cost, time) <= time - now
}

proof fn budget_is_available(parent: Parent, at: Int, round: Int) {
  require 0 <= at < parent.servers.size, round >= 0

  spec quota = parent.servers[at].quota
  claim available_in(parent.grants(at), quota.period, round) >= quota.budget

  start = round * quota.period
  end = (round + 1) * quota.period
  if end <= parent.now {
    past_is_as_granted(parent.history, at, parent.now, start, end)
  } else if start < parent.now {
    // In the current period, there's still time for what's left of the budget.
    server = parent.servers[at]
    prove is_accounted_for(server, parent.switch_cost, parent.history, at)
    prove server.deadline == end
    turn_can_finish(parent.servers, parent.switch_cost, parent.now, at)
    past_is_as_granted(parent.history, at, parent.now, start, parent.now)
  }
}

proof fn first_ticks_are_dependable(
  parent: Parent,
  at: Int,
  set_aside: Ticks,
  round: Int,
  end: Int,
) {
  require 0 <= at < parent.servers.size, round >= 0

  spec quota = parent.servers[at].quota
  spec start = round * quota.period

  require start <= end <= (round + 1) * quota.period

  claim available(dependable(parent.budgets(at), set_aside), start, end)
    >= min(available(parent.grants(at), start, end), quota.budget - set_aside)

  decreases end - start

  if end == start { return }
  first_ticks_are_dependable(parent, at, set_aside, round, end - 1)
  if end > parent.now { return }
  past_is_as_granted(parent.history, at, parent.now, start, end - 1)
}

pub spec fn Parent.follows(self, before: Parent, slot: Slot) -> Bool {
  before.now == slot.start < slot.end == @now
    and @history == before.history + [slot]
    and quotas_of(@servers) == quotas_of(before.servers)
    and if slot.use is :grant(at) {
      at < before.servers.size
        and is_part_of_turn(before.servers[at], before.switch_cost, at, slot)
        and slot.end <= before.servers[at].deadline
    }
}

pub proof fn slot_adds_budgets(before: Parent, after: Parent, slot: Slot, at: Int) {
  require after.follows(before, slot), 0 <= at < before.quotas().size
  claim before.budgets(at).is_prefix_of(after.budgets(at))
  claim every tick in slot.start..slot.end {
    after.budgets(at)[tick]
      == if slot.use is :grant(holder) and holder == at {
        slot.budget - (tick - slot.start)
      } else {
        0
      }
  }

  server = before.servers[at]
  prove every tick in 0..slot.start {
    budget_at(before.history + [slot], at, server.quota, tick)
      == budget_at(before.history, at, server.quota, tick)
  }

  prove every tick in slot.start..slot.end {
    budget_at(before.history + [slot], at, server.quota, tick)
      == if slot.use is :grant(holder) and holder == at {
        slot.budget - (tick - slot.start)
      } else {
        0
      }
  } by {
    if slot.use is :grant(holder) and holder == at {
      budget_runs_down(server, before.switch_cost, before.history, at, slot, tick)
    }
  }
}

proof fn budget_runs_down(
  server: Server,
  switch_cost: Ticks,
  history: [Slot],
  at: Int,
  slot: Slot,
  tick: Int,
) {
  require is_accounted_for(server, switch_cost, history, at),
    every earlier in history { earlier.end <= slot.start }
  require slot.use is :grant(_), is_part_of_turn(server, switch_cost, at, slot)
  require server.deadline - server.quota.period <= slot.start <= tick < slot.end <= server.deadline
  claim budget_at(history + [slot], at, server.quota, tick) == slot.budget - (tick - slot.start)

  start = server.deadline - server.quota.period
  prove tick / server.quota.period * server.quota.period == start
}
