import random

// What each tick is used for. A subsystem holds on for as long as it may, whenever it's
// interrupted.
fn uses_of(take parent: Parent, ticks: Int) -> List<Use> {
  var by_tick = List<Use>()
  while parent.now < ticks {
    was_held = parent.is_held()
    slot = parent.next_slot(ticks)
    expect slot.start == by_tick.size
    by_tick.grow_to(slot.end, slot.use)
    if slot.use is :grant(at) and not was_held {
      held = min(parent.delays[at], slot.budget - (slot.end - slot.start))
      if held > 0 { parent.hold(at, held) }
    }
  }

  by_tick
}

fn parent_of(quotas: [Quota], switch_cost: Ticks) -> Parent {
  :admitted(_, parent) = Parent.admit(quotas, switch_cost) else panic("it fits")
  parent
}

fn letter(use: Use) -> Str {
  match use {
    :idle => "."
    :enter(_) => "("
    :grant(at) => ["a", "b"][at]
    :leave(_) => ")"
  }
}

test "a short period's turn nests inside a long one's" {
  quotas = [Quota { period: 6, budget: 1 }, Quota { period: 18, budget: 5 }]
  parent = parent_of(quotas, switch_cost: 1)
  expect uses_of(parent, 21).map(letter).join("") == "(a)(bb(a)bbb(a))..(a)"
}

test "a more urgent turn waits for the end of a hold" {
  quotas = [Quota { period: 6, budget: 1 }, Quota { period: 18, budget: 6 }]
  var parent = parent_of(quotas, switch_cost: 1)
  expect parent.allow([0, 4]) == Holdup { subsystem: 1, interval: 6, demand: 7 }
  expect parent.allow([0, 3]) is none
  expect uses_of(parent, 21).map(letter).join("") == "(a)(bbbbb(a)(a)b).(a)"
}

test "admission is exact" {
  thirds = List.filled(3, Quota { period: 9, budget: 1 })
  expect Parent.admit(thirds, switch_cost: 1) is :admitted(_, _)
  expect Parent.admit(thirds + [Quota { period: 1_000_000_000_000, budget: 1 }], 1)
    is :overloaded(_)
  expect Parent.admit(thirds[..1], switch_cost: 5) is :no_room_to_switch
}

fn allow_longest_delays(edit parent: Parent) {
  for at, quota in parent.quotas() {
    for delay in 1..quota.budget {
      var delays = copy parent.delays
      delays[at] = delay
      if parent.allow(delays) is not none { break }
    }
  }
}

test "each period has exactly its budget, and each change of subsystem is paid for" {
  var rng = random.new(6)
  may_hold = each(false, true)
  for _ in 0..150 {
    // Adding whatever still fits brings most of these close to a full processor.
    switch_cost = rng.below(3)
    var quotas = List<Quota>()
    for _ in 0..12 {
      period = 3 + rng.below(38)
      quotas.push(Quota { period, budget: 1 + rng.below(period / 3) })
      if Parent.admit(quotas, switch_cost) is not :admitted(_, _) { _ = quotas.pop() }
    }

    var parent = parent_of(quotas, switch_cost)
    if may_hold { allow_longest_delays(edit parent) }
    by_tick = uses_of(parent, 600)
    for at, quota in quotas {
      for end in quota.period..=by_tick.size by quota.period {
        expect by_tick[end - quota.period..end].count(use => use == :grant(at)) == quota.budget
      }
    }

    var holder: Size? = none, switching = 0
    for use in by_tick {
      if use is :enter(_) | :leave(_) { switching += 1 }
      :grant(at) = use else continue
      expect holder == at or switching >= switch_cost
      (holder, switching) = (at, 0)
    }
  }
}
