part of parent

// A hold makes no turn late. For its own subsystem's deadline and all later times, it's work that
// was due anyway. Before that, only turns that came after it began are due, and admission showed
// that those fit behind it.

spec fn has_time_to_hold(
  servers: [Server],
  switch_cost: Ticks,
  now: Int,
  at: Int,
  end: Int,
) -> Bool {
  0 <= at < servers.size
    and switch_cost + end - now <= servers[at].left <= switch_cost + servers[at].quota.budget
    and (every ahead, server in servers {
      not goes_before(servers, ahead, at)
        or server.left == 0
        or server.left == turn(server.quota, switch_cost)
    })
    and every time: Count {
      if now <= time.value < servers[at].deadline {
        all_owed(servers, switch_cost, time.value) <= max(time.value - end, 0)
      }
    }
}

// It must also need no switch.
spec fn can_hold(
  servers: [Server],
  switch_cost: Ticks,
  history: [Slot],
  now: Int,
  at: Int,
  end: Int,
) -> Bool {
  has_time_to_hold(servers, switch_cost, now, at, end)
    and switching_due(history, switch_cost, at) == 0
}

proof fn later_turn_is_not_owed(
  before: [Server],
  after: [Server],
  switch_cost: Ticks,
  at: Int,
  time: Int,
) {
  require 0 <= at < before.size == after.size, time < before[at].deadline
  require after == before.with_item_at(at, Server { ..before[at], left: after[at].left })
  claim all_owed(after, switch_cost, time) == all_owed(before, switch_cost, time)
}

proof fn hold_goes_on(
  before: [Server],
  charged: [Server],
  after: [Server],
  switch_cost: Ticks,
  history: [Slot],
  at: Size,
  slot: Slot,
  end: Int,
) {
  require is_on_track(before, switch_cost, slot.start), slot.use == :grant(at), slot.end < end
  require has_time_to_hold(before, switch_cost, slot.start, at, end)
  require are_charged(before, charged, switch_cost, at, slot)
  require is_ready_to_renew(charged, switch_cost, slot.end),
    are_renewed(charged, after, switch_cost, slot.end)
  claim can_hold(after, switch_cost, history + [slot], slot.end, at, end)

  renewing_keeps_owed(charged, after, switch_cost, slot.end)
}

proof fn hold_may_begin(
  before: [Server],
  charged: [Server],
  after: [Server],
  switch_cost: Ticks,
  history: [Slot],
  delays: [Ticks],
  at: Size,
  slot: Slot,
) {
  require is_on_track(before, switch_cost, slot.start), slot.use == :grant(at)
  require delays.size == before.size, holds_fit(quotas_of(before), delays, switch_cost)
  require is_most_urgent(before, at), are_charged(before, charged, switch_cost, at, slot)
  require is_ready_to_renew(charged, switch_cost, slot.end),
    are_renewed(charged, after, switch_cost, slot.end)
  claim every ticks in 1..=min(delays[at], slot.budget - (slot.end - slot.start)) {
    can_hold(after, switch_cost, history + [slot], slot.end, at, slot.end + ticks)
  }

  if slot.budget <= slot.end - slot.start { return }
  renewing_keeps_owed(charged, after, switch_cost, slot.end)
  prove every time: Count {
    if slot.end <= time.value < after[at].deadline {
      all_owed(after, switch_cost, time.value) <= max(time.value - slot.end - delays[at], 0)
    }
  } by {
    only_new_turns_are_owed(before, charged, switch_cost, slot.end, time.value)
    new_turns_fit_behind(before, switch_cost, delays, at, time.value - slot.end)
  }
}

proof fn new_turns_fit_behind(
  servers: [Server],
  switch_cost: Ticks,
  delays: [Ticks],
  at: Int,
  ticks: Int,
) {
  require 0 <= at < servers.size == delays.size, 0 <= ticks < servers[at].quota.period
  require holds_fit(quotas_of(servers), delays, switch_cost)
  claim all_turns(servers, switch_cost, ticks) <= max(ticks - delays[at], 0)

  prove all_turns(servers, switch_cost, ticks) == needed_by(quotas_of(servers), switch_cost, ticks)

  interval = Count { value: ticks }
  prove not holdup.holds_up(quotas_of(servers), delays, switch_cost, at, interval.value)
}
