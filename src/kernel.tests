import random
import ./child { TaskRecord }
import ./description { System }
import ./model { draw_tasks, with_drops, with_holds }
import ./parent { Use }
import ./plan { Plan }
import ./subsystem { Periods, Policy, Subsystem }
import ./supply { Quota, Supply }
import ./workload { Task }

const run_ticks = 1500

fn child_with(subsystem: Subsystem, costs: [Int]) -> Child {
  Child.new(subsystem, costs.map(cost => cost))
}

fn declared_costs(subsystem: Subsystem) -> List<Int> {
  subsystem.workload.tasks.map(task => Int(task.cost))
}

// Adds whichever drawn subsystems are still accepted, so that the processor is nearly full.
fn draw_busy_system(edit rng: random.Rng, may_hold: Bool, may_drop: Bool) -> System {
  var system = System { switch_cost: rng.below(3), subsystems: [] }
  for _ in 0..8 {
    policy = Policy.all[rng.below(4)]
    var tasks = draw_tasks(edit rng, lightness: 12), periods = Periods {}
    if may_hold {
      // The shortest periods leave no time for another team's hold.
      (tasks, periods) = (with_holds(edit rng, tasks), Periods { shortest: 1 + rng.below(20) })
    }

    if may_drop { tasks = with_drops(edit rng, tasks) }
    system.subsystems.push(Subsystem.new("team", policy, tasks, periods))
    if Plan.new(system).verdict is not :accepted(_, _) { _ = system.subsystems.pop() }
  }

  system
}

type PlainRun {
  records: List<TaskRecord>,
  // in each granted tick, the task that's picked and what it does
  ran: List<(Int?, Activity)> = [],
  drops: Int = 0,
  drops_in_a_hold: Int = 0,
}

// A plain scheduler that stores every job and decides at every tick.
fn plain_schedule(
  subsystem: Subsystem,
  quota: Quota,
  costs: [Int],
  is_granted: [Bool],
) -> PlainRun {
  var jobs = List<Job>(), run = PlainRun { records: costs.map(_ => TaskRecord {}) }, budget = 0
  for now, may_run in is_granted {
    if now % quota.period == 0 { budget = quota.budget }
    for rank, task in subsystem.workload.tasks {
      if now >= task.offset and (now - task.offset) % task.period == 0 {
        jobs.push(Job { rank, release: now, due: now + task.deadline, left: costs[rank] })
      }
    }

    holder = jobs.find_where(job => job.held > 0)
    expect holder is none or may_run
    if may_run {
      next = holder else jobs.find_min_by(
        job => (if subsystem.policy == :edf { job.due } else { 0 }, job.rank, job.due)
      )
      var activity = Activity.run
      if next is some(at) {
        activity = jobs[at].tick(subsystem.workload.tasks[jobs[at].rank], budget)
      }

      run.ran.push((next.map(at => jobs[at].rank), activity))
      budget -= 1
    }

    for edit job in jobs {
      run.judge(edit job, subsystem.workload.tasks[job.rank], now + 1)
    }

    // A hold that has begun runs out, even if its job has been dropped.
    jobs.retain(job => job.left > 0 and (not job.is_dropped or job.held > 0))
  }

  run
}

fn PlainRun.judge(edit self, edit job: Job, task: Task, now: Int) {
  edit record = @records[job.rank]
  if job.left == 0 and not job.is_dropped {
    record.finished += 1
    record.worst_response = max(record.worst_response, now - job.release)
  } else if job.due == now {
    record.missed += 1
    if task.late == :drop {
      job.is_dropped = true
      @drops += 1
      if job.held > 0 { @drops_in_a_hold += 1 }
    }
  }
}

type Job {
  rank: Int,
  release: Int,
  due: Int,
  left: Int,
  done: Int = 0,
  held: Int = 0,
  is_dropped: Bool = false,
}

fn Job.tick(edit self, task: Task, budget: Int) -> Activity {
  if task.hold > 0 and @done == task.after {
    if budget < task.hold { return :wait }
    @held = task.hold
  }

  @left -= 1
  @done += 1
  if @held == 0 { return :run }
  @held -= 1
  :hold
}

test "whoever overruns, nobody else misses a deadline, and everybody gets just their budget" {
  var rng = random.new(7), overruns_that_hurt = 0, waits = 0, holds_into_a_period = 0
  var drops = 0
  may_hold = each(false, true)
  may_drop = each(false, true)
  for _ in 0..60 {
    system = draw_busy_system(edit rng, may_hold, may_drop)
    plan = Plan.new(system)
    :accepted(_, parent) = plan.verdict else panic("it was drawn to be accepted")

    // Each team keeps to its costs, finishes early, or takes up to ten times as long.
    var costs = system.subsystems.map(subsystem => match rng.below(4) {
      0 => declared_costs(subsystem).map(cost => 1 + rng.below(10 * cost))
      1 => declared_costs(subsystem).map(cost => 1 + rng.below(cost))
      else => declared_costs(subsystem)
    })

    // No job finishes before its hold does.
    for at, subsystem in system.subsystems {
      for rank, task in subsystem.workload.tasks {
        costs[at][rank] = max(costs[at][rank], task.after + task.hold)
      }
    }

    children = List.filled_by(costs.size, at => child_with(system.subsystems[at], costs[at]))
    var kernel = Kernel { parent, children }, by_tick = List<(Use, Int?, Activity)>()
    kernel.run(
      run_ticks,
      span => by_tick.grow_by(
        span.slot.end - span.slot.start,
        (span.slot.use, span.task, span.activity),
      ),
    )
    expect by_tick.size == run_ticks

    for at, subsystem in system.subsystems {
      :fits(quota, _) = plan.sizings[at] else panic("it was accepted")
      plain = plain_schedule(subsystem, quota, costs[at], by_tick.map(tick => tick.0 == :grant(at)))
      expect by_tick.filter(tick => tick.0 == :grant(at)).map(tick => (tick.1, tick.2)) == plain.ran
      expect kernel.children[at].records(run_ticks) == plain.records
      if plain.records.any(record => record.missed > 0) {
        expect any rank, task in subsystem.workload.tasks { costs[at][rank] > task.cost }
        overruns_that_hurt += 1
      }

      drops += plain.drops
      waits += plain.ran.count(tick => tick.1 == :wait)
      for period in by_tick.chunks(quota.period) {
        received = period.count(tick => tick.0 == :grant(at))
        expect received == quota.budget or (period.size < quota.period and received < quota.budget)
        if period[0].2 == :hold and period[0].0 != :grant(at) { holds_into_a_period += 1 }
      }
    }
  }

  expect overruns_that_hurt > 20
  if may_hold { expect waits > 20 and holds_into_a_period > 20 }
  if may_drop { expect drops > 20 }
}

// In accepted systems a hold seldom comes late enough to meet a deadline, so these budgets are
// drawn whether or not they're enough.
test "on any budget, jobs are dropped as by the plain scheduler, even in a hold" {
  var rng = random.new(9), drops_in_a_hold = 0
  for _ in 0..1000 {
    tasks = with_holds(edit rng, draw_tasks(edit rng))
    subsystem = Subsystem.new("team", Policy.all[rng.below(4)], with_drops(edit rng, tasks))
    costs = declared_costs(subsystem).map(cost => cost * (1 + rng.below(3)))
    period = 1 + rng.below(20)
    quota = Quota { period, budget: 1 + rng.below(period) }
    ticks = 1 + rng.below(300)

    var child = child_with(subsystem, costs), ran = List<(Int?, Activity)>()
    for start in 0..ticks by period {
      end = min(start + quota.budget, ticks)
      run_grant(
        edit child,
        Slot { start, end, use: :grant(0), budget: quota.budget },
        span => ran.grow_by(span.slot.end - span.slot.start, (span.task, span.activity)),
      )
    }

    is_granted = List.filled_by(ticks, now => now % period < quota.budget)
    plain = plain_schedule(subsystem, quota, costs, is_granted)
    expect ran == plain.ran and child.records(ticks) == plain.records
    drops_in_a_hold += plain.drops_in_a_hold
  }

  expect drops_in_a_hold > 20
}

// Runs the real scheduler on the worst supply, with all tasks released together.
fn misses_on_worst_supply(subsystem: Subsystem, supply: Supply, ticks: Int) -> Int {
  var child = child_with(subsystem, declared_costs(subsystem))
  for start in 2 * supply.gap()..ticks by supply.period {
    run_grant(
      edit child,
      Slot { start, end: min(start + supply.budget, ticks), use: :grant(0), budget: supply.budget },
      _ => {},
    )
  }

  child.records(ticks).sum(record => record.missed)
}

test "on the worst supply, the budget meets every deadline, and one tick less really misses one" {
  var rng = random.new(8)
  for _ in 0..200 {
    policy = Policy.all[rng.below(4)]
    subsystem =
      Subsystem.new("team", policy, draw_tasks(edit rng).map(task => Task { ..task, offset: 0 }))
    least = subsystem.least_supply(Supply { period: 1 + rng.below(12), budget: 0 }) else continue
    ticks = 2 * (subsystem.workload.hyperperiod.to_int() else panic("drawn periods are short"))
    expect misses_on_worst_supply(subsystem, least, ticks) == 0
    expect misses_on_worst_supply(subsystem, Supply { ..least, budget: least.budget - 1 }, ticks)
      > 0
  }
}
