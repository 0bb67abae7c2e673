part of parent

// Every change of subsystem is paid for. Whatever is still due before a server's next grant is
// covered by the rest of its own switch in, or by the switch out of a turn that goes before it.

spec fn will_pay(servers: [Server], switch_cost: Ticks, history: [Slot]) -> Bool {
  every at in 0..servers.size {
    is_covered(servers, switch_cost, at, switching_due(history, switch_cost, at))
  }
}

spec fn is_covered(servers: [Server], switch_cost: Ticks, at: Int, due: Int) -> Bool {
  require 0 <= at < servers.size

  server = servers[at]
  due == 0
    or server.left == 0
    or due <= server.left - server.quota.budget - switch_cost
    or any ahead, other in servers { goes_before(servers, ahead, at) and due <= other.left }
}

proof fn slot_is_paid_for(
  before: [Server],
  charged: [Server],
  after: [Server],
  switch_cost: Ticks,
  history: [Slot],
  urgent: Size?,
  slot: Slot,
) {
  require is_on_track(before, switch_cost, slot.start), will_pay(before, switch_cost, history)
  require are_charged(before, charged, switch_cost, urgent, slot)
  require is_most_urgent(before, urgent)
    or (urgent is some(at)
      and slot.use == :grant(at)
      and can_hold(before, switch_cost, history, slot.start, at, slot.end))
  require is_ready_to_renew(charged, switch_cost, slot.end),
    are_renewed(charged, after, switch_cost, slot.end)
  claim if slot.use is :grant(at) { switching_due(history, switch_cost, at) == 0 }
  claim will_pay(after, switch_cost, history + [slot])
}
