import random

// What each tick is used for.
fn uses_of(take parent: Parent, ticks: Int) -> List<Use> {
  var by_tick = List<Use>()
  while parent.now < ticks {
    slot = parent.next_slot(ticks)
    expect slot.start == by_tick.size
    by_tick.grow_to(slot.end, slot.use)
  }

  by_tick
}

fn letter(use: Use) -> Str {
  match use {
    :idle => "."
    :enter(_) => "("
    :grant(at) => ["a", "b"][at]
    :leave(_) => ")"
  }
}

test "a short period's turn nests inside a long one's" {
  supplies = [Supply { period: 6, budget: 1 }, Supply { period: 18, budget: 5 }]
  parent = Parent.admit(supplies, switch_cost: 1) else panic("it fits")
  expect uses_of(parent, 21).map(letter).join("") == "(a)(bb(a)bbb(a))..(a)"
}

test "admission is exact" {
  thirds = List.filled(3, Supply { period: 9, budget: 1 })
  expect Parent.admit(thirds, switch_cost: 1) is not none
  expect Parent.admit(thirds + [Supply { period: 1_000_000_000_000, budget: 1 }], 1) is none
  expect Parent.admit(thirds[..1], switch_cost: 5) is none
}

test "each period has exactly its budget, and each change of subsystem is paid for" {
  var rng = random.new(6)
  for _ in 0..150 {
    // Adding whatever still fits brings most of these close to a full processor.
    switch_cost = rng.below(3)
    var supplies = List<Supply>()
    for _ in 0..12 {
      period = 3 + rng.below(38)
      supplies.push(Supply { period, budget: 1 + rng.below(period / 3) })
      if Parent.admit(supplies, switch_cost) is none { _ = supplies.pop() }
    }

    by_tick = uses_of(Parent.admit(supplies, switch_cost) else panic("it fits"), 600)
    for at, supply in supplies {
      for end in supply.period..=by_tick.size by supply.period {
        expect by_tick[end - supply.period..end].count(use => use == :grant(at)) == supply.budget
      }
    }

    var holder: Size? = none, switching = 0
    for use in by_tick {
      if use is :enter(_) | :leave(_) { switching += 1 }
      :grant(at) = use else continue
      expect holder == at or switching >= switch_cost
      (holder, switching) = (at, 0)
    }
  }
}
