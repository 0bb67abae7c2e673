part of parent

// The servers' counters agree with the slots that were really given out.

spec fn matches_history(servers: [Server], switch_cost: Ticks, now: Int, history: [Slot]) -> Bool {
  (every slot in history { slot.end <= now })
    and every at in 0..servers.size { is_accounted_for(servers[at], switch_cost, history, at) }
}

spec fn is_accounted_for(server: Server, switch_cost: Ticks, history: [Slot], at: Int) -> Bool {
  opaque
  period = server.supply.period
  budget = server.supply.budget
  server.deadline >= period
    and server.deadline % period == 0
    and granted(history, at, server.deadline - period, server.deadline)
      == min(max(budget + switch_cost - server.left, 0), budget)
    and every round in 0..server.deadline / period - 1 {
      granted_in(history, at, period, round) == budget
    }
}

spec fn granted_in(history: [Slot], at: Int, period: Int, round: Int) -> Int {
  granted(history, at, round * period, (round + 1) * period)
}

proof fn nothing_is_granted_ahead(history: [Slot], at: Int, start: Int, end: Int) {
  require every slot in history { slot.end <= start }
  claim granted(history, at, start, end) == 0
}

proof fn charging_matches_history(
  before: [Server],
  after: [Server],
  switch_cost: Ticks,
  urgent: Size?,
  slot: Slot,
  history: [Slot],
) {
  require is_on_track(before, switch_cost, slot.start),
    are_charged(before, after, switch_cost, urgent, slot)
  require matches_history(before, switch_cost, slot.start, history)
  claim matches_history(after, switch_cost, slot.end, history + [slot])

  prove every at in 0..after.size {
    is_accounted_for(after[at], switch_cost, history + [slot], at)
  } by {
    slot_is_accounted_for(before[at], after[at], switch_cost, history, at, slot)
  }
}

proof fn slot_is_accounted_for(
  before: Server,
  after: Server,
  switch_cost: Ticks,
  history: [Slot],
  at: Int,
  slot: Slot,
) {
  require is_accounted_for(before, switch_cost, history, at)
  require before.deadline - before.supply.period <= slot.start < slot.end <= before.deadline
  require after.supply == before.supply, after.deadline == before.deadline
  require (after == before and not (slot.use is :grant(holder) and holder == at))
    or (is_part_of_turn(before, switch_cost, at, slot)
      and after.left == before.left - (slot.end - slot.start))
  claim is_accounted_for(after, switch_cost, history + [slot], at)

  period = before.supply.period
  prove every round in 0..before.deadline / period - 1 {
    granted_in(history + [slot], at, period, round) == granted_in(history, at, period, round)
  } by {
    mul_monotonic(round + 2, before.deadline / period, period)
  }
}

proof fn renewing_matches_history(
  before: [Server],
  after: [Server],
  switch_cost: Ticks,
  now: Int,
  history: [Slot],
) {
  require is_ready_to_renew(before, switch_cost, now), are_renewed(before, after, switch_cost, now)
  require matches_history(before, switch_cost, now, history)
  claim matches_history(after, switch_cost, now, history)

  prove every at in 0..after.size { is_accounted_for(after[at], switch_cost, history, at) } by {
    if before[at].deadline == now {
      renewal_is_accounted_for(before[at], after[at], switch_cost, history, at)
    }
  }
}

proof fn renewal_is_accounted_for(
  before: Server,
  after: Server,
  switch_cost: Ticks,
  history: [Slot],
  at: Int,
) {
  require is_accounted_for(before, switch_cost, history, at), before.left == 0
  require is_renewed(before, after, switch_cost, before.deadline)
  require every slot in history { slot.end <= before.deadline }
  claim is_accounted_for(after, switch_cost, history, at)

  period = before.supply.period
  nothing_is_granted_ahead(history, at, before.deadline, after.deadline)
  prove after.deadline / period == before.deadline / period + 1 and after.deadline % period == 0
  prove granted_in(history, at, period, before.deadline / period - 1) == before.supply.budget
}

proof fn accounts_give_budget(
  server: Server,
  switch_cost: Ticks,
  now: Int,
  history: [Slot],
  at: Int,
  round: Int,
) {
  require is_accounted_for(server, switch_cost, history, at), round >= 0
  require now < server.deadline, every slot in history { slot.end <= now }

  spec period = server.supply.period
  claim granted_in(history, at, period, round) <= server.supply.budget
  claim if (round + 1) * period <= now {
    granted_in(history, at, period, round) == server.supply.budget
  }

  if round >= server.deadline / period {
    mul_monotonic(server.deadline / period, round, period)
    nothing_is_granted_ahead(history, at, round * period, (round + 1) * period)
  }
}
