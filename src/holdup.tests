import random
import ./parent { Parent }

// Tries every multiple of a period. Past the longest, there's no delay to add.
fn plain_holdup(quotas: [Quota], delays: [Ticks], switch_cost: Ticks) -> Holdup? {
  for interval in 1..=(quotas.map(quota => quota.period).max() else 0) {
    if quotas.all(quota => interval % quota.period != 0) { continue }
    var turns = 0, longest = 0, subsystem = 0
    for at, quota in quotas {
      turns += interval / quota.period * (quota.budget + 2 * switch_cost)
      if quota.period > interval and delays[at] > longest {
        (longest, subsystem) = (delays[at], at)
      }
    }

    if turns + longest > interval {
      return Holdup { subsystem, interval, demand: turns + longest }
    }
  }

  none
}

test "holdups agree with the plain version" {
  var rng = random.new(9), passed = 0, at_a_later_multiple = 0
  for _ in 0..5000 {
    switch_cost = rng.below(2)
    var quotas = List<Quota>()
    for _ in 0..8 {
      period = 3 + rng.below([20, 200][rng.below(2)])
      quotas.push(Quota { period, budget: 1 + rng.below(period / 2) })
      if Parent.admit(quotas, switch_cost) is not :admitted(_, _) { _ = quotas.pop() }
    }

    var delays = List<Ticks>()
    for quota in quotas { delays.push(rng.below(min(quota.budget, 8))) }
    found = first_holdup(quotas, delays, switch_cost)
    expect found == plain_holdup(quotas, delays, switch_cost)
    if found is none { passed += 1 }
    if found is some(holdup) and quotas.all(quota => quota.period != holdup.interval) {
      at_a_later_multiple += 1
    }
  }

  expect passed > 100 and at_a_later_multiple > 0
}

test "subsystems with the same period don't hold each other up" {
  expect first_holdup(List.filled(2, Quota { period: 10, budget: 5 }), [4, 4], 0) is none
}

test "the multiples of a short period aren't walked to the end of a long one" {
  quotas = [
    Quota { period: 2, budget: 1 },
    Quota { period: 400_000_000_000, budget: 100_000_000_000 },
    Quota { period: 1_000_000_000_000, budget: 250_000_000_000 },
  ]

  expect first_holdup(quotas, [0, 1, 1], 0) is none
  expect first_holdup(quotas, [0, 1, 2], 0) == Holdup { subsystem: 2, interval: 2, demand: 3 }
}
