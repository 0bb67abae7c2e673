// The parent scheduler, which shares the processor between the subsystems' budgets.
//
// The subsystem whose period ends first goes first. Its turn is a switch in, its budget and a
// switch out, and a more urgent turn may interrupt any of those, as interrupts nest. A budget runs
// down whether or not it's used, so all that the parent needs to know of the tasks is when one
// holds the processor. Until that hold ends, its subsystem goes first.
import ./holdup { Holdup, first_holdup, holds_fit, is_first_holdup }
import ./supply {
  Count, Quota, Ticks, available, available_in, available_splits, budgets_honor_supply, dependable,
  worst_supply,
}
import ./workload { Task, Workload, never_outruns_processor, work_in }

part proofs/parent
part proofs/parent_history
part proofs/parent_holds
part proofs/parent_supply
part proofs/parent_switches

// In each period, one switch enters a subsystem, and one returns to whatever that interrupted.
pub fn switching(switch_cost: Ticks) -> Size { 2 * switch_cost }

fn load(quotas: [Quota], switch_cost: Ticks) -> Workload {
  Workload.new(quotas.map(quota => as_task(quota, switch_cost)))
}

// To the parent, each subsystem is one task.
pub fn as_task(quota: Quota, switch_cost: Ticks) -> Task {
  Task { name: "", cost: turn(quota, switch_cost), period: quota.period, deadline: quota.period }
}

fn turn(quota: Quota, switch_cost: Ticks) -> Size { quota.budget + switching(switch_cost) }

// Each case holds the subsystem's position in the system.
pub type Use = idle | enter(Size) | grant(Size) | leave(Size)

// In a grant, `budget` is what's left of this period's budget at `start`.
pub data Slot { start: Int, end: Int, use: Use, budget: Int = 0 }

// A subsystem's current period, which ends at `deadline`, and the ticks that are left of its turn.
type Server { quota: Quota, deadline: Int, left: Int }

// The ticks from `start` up to `end` that these slots grant to one subsystem.
pub spec fn granted(slots: [Slot], subsystem: Int, start: Int, end: Int) -> Int {
  slots.sum(slot => if slot.use is :grant(at) and at == subsystem {
    max(min(slot.end, end) - max(slot.start, start), 0)
  } else {
    0
  })
}

// The ticks of switching that are still due after these slots, before a subsystem may be granted
// the processor.
spec fn switching_due(slots: [Slot], switch_cost: Ticks, subsystem: Int) -> Int {
  claim 0 <= result <= switch_cost

  last = slots.last() else return switch_cost
  before = switching_due(slots[..slots.size - 1], switch_cost, subsystem)
  match last.use {
    :grant(at) => if at == subsystem { 0 } else { switch_cost }
    :enter(_) | :leave(_) => max(before - max(last.end - last.start, 0), 0)
    :idle => before
  }
}

// Whether a whole switch comes before the first grant, and between grants to different subsystems.
spec fn pays_for_switches(slots: [Slot], switch_cost: Ticks) -> Bool {
  last = slots.last() else return true
  before = slots[..slots.size - 1]
  pays_for_switches(before, switch_cost)
    and if last.use is :grant(at) { switching_due(before, switch_cost, at) == 0 }
}

pub type Parent {
  pub readonly now: Int,
  pub readonly switch_cost: Ticks,
  pub readonly delays: List<Ticks>,  // the longest that each subsystem may keep the others waiting
  servers: List<Server>,
  holder: Size = 0,  // whose hold lasts until `hold_end`, if that's still ahead
  hold_end: Int = 0,
  history: ProofOnly<List<Slot>> = proof_only([]),
}
  claim @now >= 0
  claim @delays.size == @servers.size and holds_fit(quotas_of(@servers), @delays, @switch_cost)
  claim is_on_track(@servers, @switch_cost, @now)
  claim matches_history(@servers, @switch_cost, @now, @history)
  claim are_in_order(@history)
  claim pays_for_switches(@history, @switch_cost)
  claim will_pay(@servers, @switch_cost, @history)
  claim @hold_end <= @now or can_hold(@servers, @switch_cost, @history, @now, @holder, @hold_end)

// Whether a subsystem was granted each tick so far.
pub spec fn Parent.grants(self, subsystem: Int) -> [Bool] {
  granted_ticks(@history, subsystem, @now)
}

spec fn granted_ticks(slots: [Slot], subsystem: Int, now: Int) -> [Bool] {
  range_list(0, now).map(tick => granted(slots, subsystem, tick, tick + 1) > 0)
}

// For each tick so far, what was left of that period's budget, or 0 if the tick wasn't granted.
pub spec fn Parent.budgets(self, subsystem: Int) -> [Int] {
  claim result.size == @now

  server = @servers.get(subsystem) else return range_list(0, @now).map(_ => 0)
  range_list(0, @now).map(tick => budget_at(@history, subsystem, server.quota, tick))
}

spec fn budget_at(slots: [Slot], subsystem: Int, quota: Quota, tick: Int) -> Int {
  if granted(slots, subsystem, tick, tick + 1) <= 0 { return 0 }
  quota.budget - granted(slots, subsystem, tick / quota.period * quota.period, tick)
}

// A tick in which a subsystem has its budget is in no slot for anything else.
pub proof fn grants_are_exclusive(parent: Parent, subsystem: Int, tick: Int) {
  require 0 <= tick < parent.now, parent.budgets(subsystem)[tick] > 0
  claim every slot in parent.history {
    if slot.start <= tick < slot.end { slot.use is :grant(at) and at == subsystem }
  }
}

// No subsystem is granted more than its budget in any of its periods, and it has had all of it by
// the time that the period ends.
pub proof fn grants_exact_budgets(parent: Parent, subsystem: Int, round: Int) {
  require 0 <= subsystem < parent.servers.size, round >= 0

  spec quota = parent.servers[subsystem].quota
  spec received =
    granted(parent.history, subsystem, round * quota.period, (round + 1) * quota.period)
  claim received <= quota.budget
  claim if (round + 1) * quota.period <= parent.now { received == quota.budget }
}

// So in every interval, it's granted at least what the supply test counts on.
pub proof fn grants_worst_supply(parent: Parent, subsystem: Int) {
  require 0 <= subsystem < parent.quotas().size

  spec quota = parent.quotas()[subsystem]
  claim quota.less(0).is_honored(parent.grants(subsystem))
  claim every end in 0..=parent.now {
    every start in 0..=end {
      granted(parent.history, subsystem, start, end)
        >= worst_supply(quota.period, quota.budget, end - start)
    }
  }

  grants = parent.grants(subsystem)
  prove every round: Count {
    if round.value >= 0 {
      available_in(grants, quota.period, round.value) >= quota.budget
    }
  } by {
    budget_is_available(parent, subsystem, round.value)
  }

  budgets_honor_supply(grants, quota.less(0))
  prove every end in 0..=parent.now {
    every start in 0..=end {
      granted(parent.history, subsystem, start, end) == available(grants, start, end)
    }
  } by {
    past_is_as_granted(parent.history, subsystem, parent.now, start, end)
  }
}

// The same goes for the start of each budget, if its end is set aside.
pub proof fn grants_dependable_supply(parent: Parent, subsystem: Int, set_aside: Ticks) {
  require 0 <= subsystem < parent.quotas().size

  spec supply = parent.quotas()[subsystem].less(set_aside)
  spec ticks = dependable(parent.budgets(subsystem), set_aside)
  claim supply.is_honored(ticks)

  prove every round: Count {
    if round.value >= 0 {
      available_in(ticks, supply.period, round.value) >= supply.budget
    }
  } by {
    budget_is_available(parent, subsystem, round.value)
    first_ticks_are_dependable(
      parent,
      subsystem,
      set_aside,
      round.value,
      (round.value + 1) * supply.period,
    )
  }

  budgets_honor_supply(ticks, supply)
}

// Whether the budgets that are due by any time, with two switches each, fit before that time.
pub spec fn all_fit(quotas: [Quota], switch_cost: Ticks) -> Bool {
  every time: Count {
    time.value < 0 or needed_by(quotas, switch_cost, time.value) <= time.value
  }
}

pub spec fn needed_by(quotas: [Quota], switch_cost: Ticks, time: Int) -> Int {
  quotas.sum(quota => time / quota.period * (quota.budget + 2 * switch_cost))
}

// `load` is the share of the processor that the budgets and their switches take.
pub type Admission =
  | admitted(load: Workload, Parent)
  | overloaded(load: Workload)
  | no_room_to_switch  // some budget and its switches are longer than its own period

// Makes a parent if the budgets and their switches fit in the processor. It allows no delays.
pub fn Parent.admit(quotas: [Quota], switch_cost: Ticks) -> Admission {
  claim (result is :admitted(_, _)) == all_fit(quotas, switch_cost)
  claim if result is :admitted(_, parent) {
    parent.quotas() == quotas
      and parent.switch_cost == switch_cost
      and parent.allows_no_delay()
      and parent.now == 0
      and not parent.is_held()
      and parent.history.size == 0
  }

  proof each_turn_must_fit(quotas, switch_cost)
  if quotas.any(quota => quota.gap() < switching(switch_cost)) { return :no_room_to_switch }
  workload = load(quotas, switch_cost)
  proof load_decides_fit(quotas, switch_cost, workload)
  if not workload.fits_processor() { return :overloaded(workload) }
  servers =
    quotas.map(quota => Server { quota, deadline: quota.period, left: turn(quota, switch_cost) })

  parent = Parent { now: 0, switch_cost, delays: List.filled(servers.size, 0), servers }
  :admitted(workload, parent)
}

// Allows each subsystem its delay, unless that would hold up the others' budgets.
pub fn Parent.allow(edit self, delays: [Ticks]) -> Holdup? {
  proved require @now == 0, delays.size == @quotas().size
  claim (result is none) == holds_fit(@quotas(), delays, @switch_cost)
  claim if result is some(found) { is_first_holdup(@quotas(), delays, @switch_cost, found) }
  claim if result is none { @delays == delays }
  claim @quotas() == (old self).quotas(), @switch_cost == old @switch_cost
  claim @now == 0, @is_held() == (old self).is_held()

  holdup = first_holdup(@quotas(), delays, @switch_cost)
  if holdup is none { @delays = delays }
  holdup
}

spec fn quotas_of(servers: [Server]) -> [Quota] { servers.map(server => server.quota) }

pub fn Parent.quotas(self) -> List<Quota> { @servers.map(server => server.quota) }

pub fn Parent.is_held(self) -> Bool { @now < @hold_end }

pub spec fn Parent.allows_no_delay(self) -> Bool {
  every delay in @delays { delay == 0 }
}

// The ticks for which this subsystem still has the processor to itself.
pub spec fn Parent.held_by(self, subsystem: Int) -> Int {
  if subsystem == @holder { max(@hold_end - @now, 0) } else { 0 }
}

pub spec fn Parent.may_hold(self, subsystem: Int, ticks: Int) -> Bool {
  can_hold(@servers, @switch_cost, @history, @now, subsystem, @now + ticks)
}

// Lets the subsystem that had the last slot keep the processor for this many more ticks.
pub fn Parent.hold(edit self, subsystem: Size, ticks: Int) {
  proved require ticks > 0, @may_hold(subsystem, ticks)
  claim identical(self, Parent { ..old self, holder: subsystem, hold_end: @now + ticks })

  @holder = subsystem
  @hold_end = @now + ticks
}

// Gives out the processor from now to the next event, or to `limit` if that comes first.
pub fn Parent.next_slot(edit self, limit: Int) -> Slot {
  require @now < limit
  claim old @now == result.start < result.end == @now, @now <= limit
  claim @history == old @history + [result]
  claim @quotas() == (old self).quotas(), @switch_cost == old @switch_cost, @delays == old @delays
  claim @follows(old self, result), @holder == old @holder, @hold_end == old @hold_end

  claim if result.use is :grant(_) { result.end - result.start <= result.budget }

  // Nothing else has the processor until a hold ends, and the budget lasts until then.
  claim if (old self).is_held() {
    result.use == :grant(@holder) and result.end <= @hold_end <= result.start + result.budget
  }

  // A grant may be followed by any hold that's within the subsystem's delay and its budget.
  claim if result.use is :grant(at) and not (old self).is_held() {
    at < @delays.size
      and every ticks in 1..=min(@delays[at], result.budget - (result.end - result.start)) {
        @may_hold(at, ticks)
      }
  }

  // There are only a few subsystems, so a scan is quicker than a heap.
  urgent = if @is_held() { some(@holder) } else { most_urgent(@servers) }
  end = next_deadline(@servers, if @is_held() { min(limit, @hold_end) } else { limit })
  var slot = Slot { start: @now, end, use: :idle }
  if urgent is some(at) {
    slot = @servers[at].next_part(at, @switch_cost, slot.start, slot.end)
    @servers[at].left -= slot.end - slot.start
  }

  spec charged = @servers
  proof charging_keeps_track(old @servers, charged, @switch_cost, urgent, slot)
  proof charging_matches_history(old @servers, charged, @switch_cost, urgent, slot, @history)
  renew(edit @servers, @switch_cost, slot.end)
  proof renewing_keeps_track(charged, @servers, @switch_cost, slot.end)
  proof renewing_matches_history(charged, @servers, @switch_cost, slot.end, @history + [slot])
  proof if urgent is some(at) and slot.use is :grant(_) {
    if @now < @hold_end {
      if slot.end < @hold_end {
        hold_goes_on(old @servers, charged, @servers, @switch_cost, @history, at, slot, @hold_end)
      }
    } else {
      hold_may_begin(old @servers, charged, @servers, @switch_cost, @history, @delays, at, slot)
    }
  }

  proof slot_is_paid_for(old @servers, charged, @servers, @switch_cost, @history, urgent, slot)
  @now = slot.end
  @history = proof_only(@history + [slot])
  slot
}

// The parent at the time `end`, when it's run with no subsystems beneath it.
pub spec fn Parent.alone_until(self, end: Int) -> Parent {
  decreases end - @now

  if not (@now < end <= Int.max_value()) { return self }
  next = after_slot(self, end) else return self
  next.alone_until(end)
}

// To a proof, the result is none if the call doesn't return, as when the clock overflows.
fn after_slot(take parent: Parent, limit: Int) -> Parent? {
  claim if result is some(next) { next.now > parent.now }

  _ = parent.next_slot(limit)
  parent
}

// The rest of the switch in, the budget or the switch out, up to `limit`.
fn Server.next_part(self, at: Size, switch_cost: Ticks, start: Int, limit: Int) -> Slot {
  after_entry = @quota.budget + switch_cost
  if @left > after_entry {
    Slot { start, end: min(limit, start + @left - after_entry), use: :enter(at) }
  } else if @left > switch_cost {
    budget = @left - switch_cost
    Slot { start, end: min(limit, start + budget), use: :grant(at), budget }
  } else {
    Slot { start, end: min(limit, start + @left), use: :leave(at) }
  }
}

// Starts a new period for each server whose period ends now.
fn renew(edit servers: [Server], switch_cost: Ticks, now: Int) {
  claim are_renewed(old servers, servers, switch_cost, now)

  for edit server in servers {
    if server.deadline == now {
      server.deadline += server.quota.period
      server.left = turn(server.quota, switch_cost)
    }
  }
}

fn next_deadline(servers: [Server], limit: Int) -> Int {
  claim result <= limit and every server in servers { result <= server.deadline }
  claim result == limit or any server in servers { result == server.deadline }

  var soonest = limit
  for server in servers { soonest = min(soonest, server.deadline) }
  soonest
}

// Of the unfinished turns, the first whose period ends soonest.
fn most_urgent(servers: [Server]) -> Size? {
  claim is_most_urgent(servers, result)

  var urgent: Size? = none
  for at, server in servers {
    if server.left == 0 { continue }
    if urgent is some(rival) and servers[rival].deadline <= server.deadline { continue }
    urgent = at
  }

  urgent
}
