// The parent scheduler, which shares the processor between the subsystems' budgets.
//
// The subsystem whose period ends first goes first. Its turn is a switch in, its budget and a
// switch out, and a more urgent turn may interrupt any of those, as interrupts nest. A budget runs
// down whether or not it's used, so the parent needs to know nothing of what the tasks do.
import ./supply { Supply, Ticks }
import ./workload { Task, Workload }

// In each period, one switch enters a subsystem, and one returns to whatever that interrupted.
pub fn overhead(switch_cost: Ticks) -> Size { 2 * switch_cost }

// To the parent, each subsystem is one task.
pub fn load(supplies: [Supply], switch_cost: Ticks) -> Workload {
  Workload.new(supplies.map(supply => Task {
    name: "",
    cost: supply.budget + overhead(switch_cost),
    period: supply.period,
    deadline: supply.period,
  }))
}

// Each case holds the subsystem's position in the system.
pub type Use = idle | enter(Size) | grant(Size) | leave(Size)

pub data Slot { start: Int, end: Int, use: Use }

// A subsystem's current period, which ends at `deadline`, and the ticks that are left of its turn.
type Server { supply: Supply, deadline: Int, left: Int }

pub type Parent { pub readonly now: Int, switch_cost: Ticks, servers: List<Server> }

// Returns none if the budgets and their switches need more than the processor.
pub fn Parent.admit(supplies: [Supply], switch_cost: Ticks) -> Parent? {
  if supplies.any(supply => supply.gap() < overhead(switch_cost)) { return none }
  if not load(supplies, switch_cost).fits_processor() { return none }
  servers = supplies.map(supply => Server {
    supply,
    deadline: supply.period,
    left: supply.budget + overhead(switch_cost),
  })

  Parent { now: 0, switch_cost, servers }
}

pub fn Parent.supplies(self) -> List<Supply> { @servers.map(server => server.supply) }

// Gives out the processor from now to the next event, or to `limit` if that comes first.
pub fn Parent.next_slot(edit self, limit: Int) -> Slot {
  require @now < limit

  // There are only a few subsystems, so a scan is quicker than a heap.
  start = @now
  var end = limit, use = Use.idle
  for server in @servers { end = min(end, server.deadline) }
  if most_urgent(@servers) is some(at) {
    edit server = @servers[at]
    after_entry = server.supply.budget + @switch_cost
    if server.left > after_entry {
      (use, end) = (:enter(at), min(end, start + server.left - after_entry))
    } else if server.left > @switch_cost {
      (use, end) = (:grant(at), min(end, start + server.left - @switch_cost))
    } else {
      (use, end) = (:leave(at), min(end, start + server.left))
    }

    server.left -= end - start
  }

  for edit server in @servers {
    if server.deadline == end {
      server.deadline += server.supply.period
      server.left = server.supply.budget + overhead(@switch_cost)
    }
  }

  @now = end
  Slot { start, end, use }
}

// Of the unfinished turns, the first whose period ends soonest.
fn most_urgent(servers: [Server]) -> Size? {
  var urgent: Size? = none
  for at, server in servers {
    if server.left == 0 { continue }
    if urgent is some(rival) and servers[rival].deadline <= server.deadline { continue }
    urgent = at
  }

  urgent
}
