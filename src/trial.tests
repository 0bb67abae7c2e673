// The proofs cover the kernel and its records. These tests cover what only watches it: the meters
// and the trace.
import random
import ./model { draw_tasks }
import ./overrun
import ./parent { Use }
import ./plan { Plan }
import ./subsystem { Policy }

const run_ticks = 1000

// What each tick was used for, by the trace, and what was measured.
type Watched { by_tick: List<(Use, Size?)>, outcome: Outcome }

fn watch(system: System, overruns: [Text]) -> Watched {
  :accepted(_, parent) = Plan.new(system).verdict else panic("it was drawn to be accepted")
  kernel = Kernel.new(parent, overrun.children_with(system, overruns))
  var by_tick = List<(Use, Size?)>()
  outcome = run(kernel, run_ticks, true, span => {
    expect span.slot.start == by_tick.size and by_tick.last() != (span.slot.use, span.task)
    by_tick.grow_to(span.slot.end, (span.slot.use, span.task))
  })

  expect by_tick.size == run_ticks
  Watched { by_tick, outcome }
}

// An accepted system with no holds. The teams' names start alike, and their tasks' names are the
// same.
fn draw_three_teams(seed: u32) -> System {
  var rng = random.new(seed)
  loop {
    subsystems = ["a", "ab", "abc"].map(
      name => Subsystem.new(name, Policy.all[rng.below(4)], draw_tasks(edit rng, lightness: 12))
    )

    system = System { switch_cost: rng.below(2), subsystems }
    if Plan.new(system).verdict is :accepted(_, _) { return system }
  }
}

test "the meters agree with the trace, which has the whole budget in each period" (seed: u32) {
  Watched { by_tick, outcome } = watch(draw_three_teams(seed), ["ab=400"])
  for at, meter in outcome.meters {
    var used = List<Int>()
    for period in by_tick.chunks(meter.quota.period) {
      granted = period.filter(tick => tick.0 == :grant(at))
      if period.size == meter.quota.period { expect granted.size == meter.quota.budget }
      used.push(granted.count(tick => tick.1 is not none))
    }

    expect meter.total == used.sum() and meter.most_in_a_period == used.max()
    expect meter.most_in_a_period <= meter.quota.budget
  }
}

// A hold can delay another team's grants, and an overrun changes when that happens.
test "with no holds, an overrun changes nothing that's shown of another subsystem" (seed: u32) {
  system = draw_three_teams(seed)
  calm = watch(system, [])
  for argument in ["ab", "ab=300", "ab.t0"] {
    stressed = watch(system, [argument])
    expect stressed.outcome.records[1] != calm.outcome.records[1]
    for at in [0, 2] {
      expect stressed.outcome.records[at] == calm.outcome.records[at]
      expect stressed.outcome.meters[at] == calm.outcome.meters[at]
    }

    expect every now, tick in calm.by_tick { tick.0 == :grant(1) or stressed.by_tick[now] == tick }
  }
}
