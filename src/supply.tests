test "two ticks in every five, worked by hand" {
  supply = Supply { period: 5, budget: 2 }
  expect List.filled_by(14, ticks => supply.least_in(ticks))
    == [0, 0, 0, 0, 0, 0, 0, 1, 2, 2, 2, 2, 3, 4]
  expect supply.time_for(3, limit: 12) == 12
  expect supply.time_for(3, limit: 11) is none
  expect least_budget_for(5, work: 3, interval: 11) == 3
  expect least_budget_for(5, work: 12, interval: 11) is none
}

// Tries the interval at every position, with each period's budget kept as far outside it as it can
// be.
fn least_given(supply: Supply, interval: Int) -> Int {
  var least = interval
  for start in 0..supply.period {
    end = start + interval
    var given = 0
    for opening in 0..end by supply.period {
      inside = min(end, opening + supply.period) - max(start, opening)
      given += max(supply.budget - (supply.period - inside), 0)
    }

    least = min(least, given)
  }

  least
}

test "the formula is the worst that any placing of the budgets gives" {
  for period in 1..=9 {
    for budget in 0..=period {
      supply = Supply { period, budget }
      for interval in 0..40 {
        expect supply.least_in(interval) == least_given(supply, interval)
      }
    }
  }
}

test "a wait that overflows 64 bits is just too long" {
  expect Supply { period: max_ticks, budget: 1 }.time_for(max_ticks, Int.max_value()) is none
}
