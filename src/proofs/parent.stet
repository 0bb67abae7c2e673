part of parent

// Every turn ends in time. The argument is that the work due by any future time always fits before
// it. Running the most urgent turn keeps that true of its deadline and all later times. Before its
// deadline, only turns that haven't been released are due, and admission showed that those fit.

spec fn whole_turns(server: Server, switch_cost: Ticks, ticks: Int) -> Int {
  ticks / server.quota.period * turn(server.quota, switch_cost)
}

spec fn owed_by(server: Server, switch_cost: Ticks, time: Int) -> Int {
  if time < server.deadline {
    0
  } else {
    server.left + whole_turns(server, switch_cost, time - server.deadline)
  }
}

spec fn all_turns(servers: [Server], switch_cost: Ticks, ticks: Int) -> Int {
  servers.sum(server => whole_turns(server, switch_cost, ticks))
}

spec fn all_owed(servers: [Server], switch_cost: Ticks, time: Int) -> Int {
  servers.sum(server => owed_by(server, switch_cost, time))
}

spec fn fits_ahead(servers: [Server], switch_cost: Ticks, now: Int) -> Bool {
  (every ticks: Count {
    ticks.value < 0 or all_turns(servers, switch_cost, ticks.value) <= ticks.value
  })
    and every time: Count {
      time.value < now or all_owed(servers, switch_cost, time.value) <= time.value - now
    }
}

spec fn is_in_period(server: Server, switch_cost: Ticks, now: Int) -> Bool {
  server.deadline - server.quota.period <= now <= server.deadline
    and 0 <= server.left <= turn(server.quota, switch_cost)
}

spec fn is_on_track(servers: [Server], switch_cost: Ticks, now: Int) -> Bool {
  fits_ahead(servers, switch_cost, now) and every server in servers {
    is_in_period(server, switch_cost, now) and now < server.deadline
  }
}

spec fn is_ready_to_renew(servers: [Server], switch_cost: Ticks, now: Int) -> Bool {
  fits_ahead(servers, switch_cost, now) and every server in servers {
    is_in_period(server, switch_cost, now) and (now < server.deadline or server.left == 0)
  }
}

// Ties go to the one that's listed first.
spec fn goes_before(servers: [Server], one: Int, other: Int) -> Bool {
  require 0 <= one < servers.size, 0 <= other < servers.size

  servers[one].deadline < servers[other].deadline
    or (servers[one].deadline == servers[other].deadline and one < other)
}

spec fn is_most_urgent(servers: [Server], urgent: Size?) -> Bool {
  at = urgent else return every server in servers { server.left == 0 }
  at < servers.size and servers[at].left != 0 and every other, server in servers {
    server.left == 0 or other == at or goes_before(servers, at, other)
  }
}

// Whether the slot lies within one part of the server's turn, and is named for it.
spec fn is_part_of_turn(server: Server, switch_cost: Ticks, at: Int, slot: Slot) -> Bool {
  left = server.left - (slot.end - slot.start)
  after_entry = server.quota.budget + switch_cost
  if slot.use is :grant(holder) {
    holder == at
      and server.left <= after_entry
      and left >= switch_cost
      and slot.budget == server.left - switch_cost
  } else {
    slot.use != :idle and (left >= after_entry or (server.left <= switch_cost and left >= 0))
  }
}

spec fn are_charged(
  before: [Server],
  after: [Server],
  switch_cost: Ticks,
  urgent: Size?,
  slot: Slot,
) -> Bool {
  (is_most_urgent(before, urgent)
      or (urgent is some(holder)
        and has_time_to_hold(before, switch_cost, slot.start, holder, slot.end)))
    and slot.start < slot.end
    and (every server in before { slot.end <= server.deadline })
    and if urgent is some(at) {
      is_part_of_turn(before[at], switch_cost, at, slot)
        and after == before.with_item_at(at, Server {
          ..before[at],
          left: before[at].left - (slot.end - slot.start),
        })
    } else {
      slot.use == :idle and after == before
    }
}

spec fn is_renewed(before: Server, after: Server, switch_cost: Ticks, now: Int) -> Bool {
  if before.deadline != now { return after == before }
  after.quota == before.quota
    and after.deadline == now + before.quota.period
    and after.left == turn(before.quota, switch_cost)
}

spec fn are_renewed(before: [Server], after: [Server], switch_cost: Ticks, now: Int) -> Bool {
  after.size == before.size
    and every at in 0..before.size { is_renewed(before[at], after[at], switch_cost, now) }
}

proof fn each_turn_must_fit(quotas: [Quota], switch_cost: Ticks) {
  claim every at, quota in quotas {
    if all_fit(quotas, switch_cost) { quota.budget + 2 * switch_cost <= quota.period }
  } by {
    first_turn_is_needed(quotas, switch_cost, at)
  }
}

proof fn first_turn_is_needed(quotas: [Quota], switch_cost: Ticks, at: Int) {
  require 0 <= at < quotas.size
  claim quotas[at].budget + 2 * switch_cost <= needed_by(quotas, switch_cost, quotas[at].period)
}

proof fn load_decides_fit(quotas: [Quota], switch_cost: Ticks, workload: Workload) {
  require workload.tasks.size == quotas.size
  require every at, task in workload.tasks {
    task.period == quotas[at].period and task.cost == turn(quotas[at], switch_cost)
  }

  claim all_fit(quotas, switch_cost) == (workload.work.value() <= workload.hyperperiod.value())

  prove every time: Count {
    needed_by(quotas, switch_cost, time.value) == work_in(workload.tasks, time.value)
  }

  if workload.work.value() > workload.hyperperiod.value() { return }

  prove every time: Count {
    if time.value >= 0 { needed_by(quotas, switch_cost, time.value) <= time.value }
  } by {
    never_outruns_processor(workload, time.value)
  }
}

proof fn first_turn_is_whole(server: Server, switch_cost: Ticks, ticks: Int) {
  require ticks >= 0
  claim whole_turns(server, switch_cost, ticks)
    == if ticks < server.quota.period {
      0
    } else {
      turn(server.quota, switch_cost)
        + whole_turns(server, switch_cost, ticks - server.quota.period)
    }
}

proof fn charging_keeps_track(
  before: [Server],
  after: [Server],
  switch_cost: Ticks,
  urgent: Size?,
  slot: Slot,
) {
  require is_on_track(before, switch_cost, slot.start),
    are_charged(before, after, switch_cost, urgent, slot)
  claim is_ready_to_renew(after, switch_cost, slot.end)

  prove every time: Count {
    if time.value >= slot.end {
      all_owed(after, switch_cost, time.value) <= time.value - slot.end
    }
  } by {
    if urgent is some(at) and time.value < before[at].deadline {
      later_turn_is_not_owed(before, after, switch_cost, at, time.value)
    }

    if is_most_urgent(before, urgent)
        and not (urgent is some(at) and before[at].deadline <= time.value) {
      only_new_turns_are_owed(before, after, switch_cost, slot.end, time.value)
    }
  }

  nothing_is_overdue(after, switch_cost, slot.end)
}

proof fn only_new_turns_are_owed(
  before: [Server],
  after: [Server],
  switch_cost: Ticks,
  now: Int,
  time: Int,
) {
  require now <= time, before.size == after.size
  require every at, server in after {
    server.quota == before[at].quota
      and now <= server.deadline
      and (server.left == 0 or time < server.deadline)
  }

  claim all_owed(after, switch_cost, time) <= all_turns(before, switch_cost, time - now)
}

proof fn nothing_is_overdue(servers: [Server], switch_cost: Ticks, now: Int) {
  require every server in servers { is_in_period(server, switch_cost, now) }
  claim all_owed(servers, switch_cost, now) >= 0
  claim every server in servers {
    now < server.deadline or server.left <= all_owed(servers, switch_cost, now)
  }

  if servers.size > 0 {
    nothing_is_overdue(servers[..servers.size - 1], switch_cost, now)
  }
}

proof fn renewing_keeps_track(before: [Server], after: [Server], switch_cost: Ticks, now: Int) {
  require is_ready_to_renew(before, switch_cost, now), are_renewed(before, after, switch_cost, now)
  claim is_on_track(after, switch_cost, now)

  renewing_keeps_owed(before, after, switch_cost, now)
}

proof fn renewing_keeps_owed(before: [Server], after: [Server], switch_cost: Ticks, now: Int) {
  require is_ready_to_renew(before, switch_cost, now), are_renewed(before, after, switch_cost, now)
  claim every time: Count {
    if time.value >= now {
      all_owed(after, switch_cost, time.value) == all_owed(before, switch_cost, time.value)
    }
  } by {
    prove every at in 0..before.size {
      owed_by(after[at], switch_cost, time.value) == owed_by(before[at], switch_cost, time.value)
    } by {
      first_turn_is_whole(before[at], switch_cost, time.value - now)
    }
  }
}
