import random
import ./description { System }
import ./model { draw_tasks }
import ./parent { Use }
import ./plan { Plan }
import ./subsystem { Policy, Subsystem }
import ./supply { Supply }
import ./workload { Task }

const run_ticks = 1500

fn child_with(subsystem: Subsystem, costs: [Int]) -> Child {
  Child.new(subsystem, costs.map(cost => cost))
}

fn declared_costs(subsystem: Subsystem) -> List<Int> {
  subsystem.workload.tasks.map(task => Int(task.cost))
}

// Adds whichever drawn subsystems are still accepted, so that the processor is nearly full.
fn draw_system(edit rng: random.Rng) -> System {
  var system = System { switch_cost: rng.below(3), subsystems: [] }
  for _ in 0..8 {
    policy = Policy.all[rng.below(4)]
    system.subsystems.push(Subsystem.new("team", policy, draw_tasks(edit rng, lightness: 12)))
    if Plan.new(system).verdict is not :accepted(_, _) { _ = system.subsystems.pop() }
  }

  system
}

// A plain scheduler that stores every job and decides at every tick. Returns the task that runs in
// each granted tick, and the number of deadlines missed.
fn plain_schedule(subsystem: Subsystem, costs: [Int], is_granted: [Bool]) -> (List<Int?>, Int) {
  var jobs = List<Job>(), ran = List<Int?>(), missed = 0
  for now, may_run in is_granted {
    for rank, task in subsystem.workload.tasks {
      if now >= task.offset and (now - task.offset) % task.period == 0 {
        jobs.push(Job { rank, due: now + task.deadline, left: costs[rank] })
      }
    }

    if may_run {
      next = jobs.find_min_by(
        job => (if subsystem.policy == :edf { job.due } else { 0 }, job.rank, job.due)
      )
      ran.push(next.map(at => jobs[at].rank))
      if next is some(at) { jobs[at].left -= 1 }
      jobs.retain(job => job.left > 0)
    }

    missed += jobs.count(job => job.due == now + 1)
  }

  (ran, missed)
}

type Job { rank: Int, due: Int, left: Int }

test "whoever overruns, nobody else misses a deadline, and nobody gets more than their budget" {
  var rng = random.new(7), overruns_that_hurt = 0
  for _ in 0..60 {
    system = draw_system(edit rng)
    plan = Plan.new(system)
    :accepted(_, parent) = plan.verdict else panic("it was drawn to be accepted")

    // Each team keeps to its costs, finishes early, or takes up to ten times as long.
    costs = system.subsystems.map(subsystem => match rng.below(4) {
      0 => declared_costs(subsystem).map(cost => 1 + rng.below(10 * cost))
      1 => declared_costs(subsystem).map(cost => 1 + rng.below(cost))
      else => declared_costs(subsystem)
    })

    children = List.filled_by(costs.size, at => child_with(system.subsystems[at], costs[at]))
    var kernel = Kernel { parent, children }, by_tick = List<(Use, Int?)>()
    kernel.run(
      run_ticks,
      span => by_tick.grow_by(span.slot.end - span.slot.start, (span.slot.use, span.task)),
    )
    expect by_tick.size == run_ticks

    for at, subsystem in system.subsystems {
      (ran, missed) =
        plain_schedule(subsystem, costs[at], by_tick.map(tick => tick.0 == :grant(at)))
      expect by_tick.filter(tick => tick.0 == :grant(at)).map(tick => tick.1) == ran
      expect kernel.children[at].records(run_ticks).sum(record => record.missed) == missed
      if missed > 0 {
        expect any rank, task in subsystem.workload.tasks { costs[at][rank] > task.cost }
        overruns_that_hurt += 1
      }

      :fits(supply, _) = plan.sizings[at] else panic("it was accepted")
      for period in by_tick.chunks(supply.period) {
        expect period.count(tick => tick.0 == :grant(at)) <= supply.budget
      }
    }
  }

  expect overruns_that_hurt > 20
}

// Runs the real scheduler on the worst supply, with all tasks released together.
fn misses_on_worst_supply(subsystem: Subsystem, supply: Supply, ticks: Int) -> Int {
  var child = child_with(subsystem, declared_costs(subsystem))
  for start in 2 * supply.gap()..ticks by supply.period {
    run_grant(
      edit child,
      Slot { start, end: min(start + supply.budget, ticks), use: :grant(0), budget: supply.budget },
      _ => {},
    )
  }

  child.records(ticks).sum(record => record.missed)
}

test "on the worst supply, the budget meets every deadline, and one tick less really misses one" {
  var rng = random.new(8)
  for _ in 0..200 {
    policy = Policy.all[rng.below(4)]
    subsystem =
      Subsystem.new("team", policy, draw_tasks(edit rng).map(task => Task { ..task, offset: 0 }))
    least = subsystem.least_supply(Supply { period: 1 + rng.below(12), budget: 0 }) else continue
    ticks = 2 * (subsystem.workload.hyperperiod.to_int() else panic("drawn periods are short"))
    expect misses_on_worst_supply(subsystem, least, ticks) == 0
    expect misses_on_worst_supply(subsystem, Supply { ..least, budget: least.budget - 1 }, ticks)
      > 0
  }
}
