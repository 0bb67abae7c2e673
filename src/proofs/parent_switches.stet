part of parent

// Every change of subsystem is paid for. Whatever is still due before a server's next grant is
// covered by the rest of its own switch in, or by the switch out of a turn that goes before it.

spec fn will_pay(servers: [Server], switch_cost: Ticks, history: [Slot]) -> Bool {
  every at in 0..servers.size {
    is_covered(servers, switch_cost, at, switching_due(history, switch_cost, at))
  }
}

spec fn is_covered(servers: [Server], switch_cost: Ticks, at: Int, due: Int) -> Bool {
  require 0 <= at < servers.size

  server = servers[at]
  due == 0
    or server.left == 0
    or due <= server.left - server.supply.budget - switch_cost
    or any ahead, other in servers { goes_before(servers, ahead, at) and due <= other.left }
}

proof fn charging_pays(
  before: [Server],
  after: [Server],
  switch_cost: Ticks,
  urgent: Size?,
  slot: Slot,
  history: [Slot],
) {
  require are_charged(before, after, switch_cost, urgent, slot)
  require will_pay(before, switch_cost, history), pays_for_switches(history, switch_cost)
  claim will_pay(after, switch_cost, history + [slot])
  claim pays_for_switches(history + [slot], switch_cost)
}

proof fn renewing_pays(
  before: [Server],
  after: [Server],
  switch_cost: Ticks,
  now: Int,
  history: [Slot],
) {
  require is_ready_to_renew(before, switch_cost, now), are_renewed(before, after, switch_cost, now)
  require will_pay(before, switch_cost, history)
  claim will_pay(after, switch_cost, history)
}
