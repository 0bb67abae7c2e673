part of parent

// The servers' counters agree with the slots that were really given out.

spec fn matches_history(servers: [Server], switch_cost: Ticks, now: Int, history: [Slot]) -> Bool {
  (every slot in history { slot.end <= now })
    and every at in 0..servers.size { is_accounted_for(servers[at], switch_cost, history, at) }
}

spec fn is_accounted_for(server: Server, switch_cost: Ticks, history: [Slot], at: Int) -> Bool {
  opaque
  period = server.quota.period
  budget = server.quota.budget
  server.deadline >= period
    and server.deadline % period == 0
    and granted(history, at, server.deadline - period, server.deadline)
      == min(max(budget + switch_cost - server.left, 0), budget)
    and every round in 0..server.deadline / period - 1 {
      granted_in(history, at, period, round) == budget
    }
}

spec fn granted_in(history: [Slot], at: Int, period: Int, round: Int) -> Int {
  granted(history, at, round * period, (round + 1) * period)
}

proof fn charging_matches_history(
  before: [Server],
  after: [Server],
  switch_cost: Ticks,
  urgent: Size?,
  slot: Slot,
  history: [Slot],
) {
  require is_on_track(before, switch_cost, slot.start),
    are_charged(before, after, switch_cost, urgent, slot)
  require matches_history(before, switch_cost, slot.start, history)
  claim matches_history(after, switch_cost, slot.end, history + [slot])
}

proof fn renewing_matches_history(
  before: [Server],
  after: [Server],
  switch_cost: Ticks,
  now: Int,
  history: [Slot],
) {
  require is_ready_to_renew(before, switch_cost, now), are_renewed(before, after, switch_cost, now)
  require matches_history(before, switch_cost, now, history)
  claim matches_history(after, switch_cost, now, history)
}
