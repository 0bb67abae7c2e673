part of parent

// Every change of subsystem is paid for. Whatever is still due before a server's next grant is
// covered by the rest of its own switch in, or by the switch out of a turn that goes before it.

spec fn will_pay(servers: [Server], switch_cost: Ticks, history: [Slot]) -> Bool {
  every at in 0..servers.size {
    is_covered(servers, switch_cost, at, switching_due(history, switch_cost, at))
  }
}

spec fn is_covered(servers: [Server], switch_cost: Ticks, at: Int, due: Int) -> Bool {
  require 0 <= at < servers.size

  server = servers[at]
  due == 0
    or server.left == 0
    or due <= server.left - server.supply.budget - switch_cost
    or any ahead, other in servers { goes_before(servers, ahead, at) and due <= other.left }
}
