// A run of the kernel, and what was measured in it.
import ./child { TaskRecord, are_records_of }
import ./deadlines { none_is_missed }
import ./description { System }
import ./kernel { Kernel, Span }
import ./parent { Parent, Slot, grants_dependable_supply }
import ./subsystem { Subsystem }
import ./supply { Quota }

pub type RunTicks = Int where 1 <= it <= 1_000_000_000_000_000_000

// What one subsystem's tasks were seen to use. It doesn't rely on the parent's own accounts.
pub type Meter {
  pub readonly quota: Quota,
  pub readonly total: Int = 0,
  pub readonly most_in_a_period: Int = 0,
  period_end: Int = 0,
  in_period: Int = 0,
}

fn Meter.add(edit self, slot: Slot) {
  if slot.start >= @period_end {
    @period_end = (slot.start + 1).round_up(@quota.period)
    @in_period = 0
  }

  @total += slot.end - slot.start
  @in_period += slot.end - slot.start
  @most_in_a_period = max(@most_in_a_period, @in_period)
}

// Each list has an item for each subsystem, in order. `parent` is as the run left it.
pub data Outcome {
  ticks: RunTicks,
  meters: List<Meter>,
  records: List<List<TaskRecord>>,
  parent: ProofOnly<Parent>,
}

pub fn Outcome.missed(self) -> Int {
  claim if every at in 0..@records.size { @is_on_time(at) } { result == 0 }
  claim if result == 0 and @records.all(records => records.all(record => record.missed >= 0)) {
    every at in 0..@records.size { @is_on_time(at) }
  }

  @records.sum(records => records.sum(record => record.missed))
}

// Long enough for every task to release ten jobs.
pub fn default_ticks(system: System) -> RunTicks {
  var ticks: RunTicks = 1
  for subsystem in system.subsystems {
    for task in subsystem.workload.tasks { ticks = max(ticks, task.offset + 10 * task.period) }
  }

  ticks
}

// Whether the subsystem is granted a budget that passes, and no job of its costs more than
// declared.
pub spec fn is_provided_for(kernel: Kernel, at: Int, subsystem: Subsystem) -> Bool {
  quota = kernel.parent.quotas().get(at) else return false
  child = kernel.children.get(at) else return false
  subsystem.is_enough(quota)
    and child.starts(subsystem)
    and every rank, task in subsystem.workload.tasks { child.costs()[rank] <= task.cost }
}

pub spec fn Outcome.is_on_time(self, at: Int) -> Bool {
  @records.get(at) is some(records) and every record in records { record.missed == 0 }
}

proof fn provision_is_enough(kernel: Kernel, at: Int, subsystem: Subsystem, later: Parent) {
  require is_provided_for(kernel, at, subsystem), later.quotas() == kernel.parent.quotas()
  claim every task in kernel.children[at].schedule().after(later.budgets(at)).tasks {
    task.missed(later.now) == 0
  }

  grants_dependable_supply(later, at, subsystem.set_aside())
  none_is_missed(
    subsystem,
    later.quotas()[at].less(subsystem.set_aside()),
    kernel.children[at].schedule(),
    later.budgets(at),
  )
}

// Passes `observe` each longest span in which the processor does one thing, if `is_traced`.
pub fn run<E>(
  take kernel: Kernel,
  ticks: RunTicks,
  is_traced: Bool,
  observe: fn(Span) fails E,
) -> Outcome {
  proved require kernel.parent.now == 0, kernel.is_in_step()

  // A subsystem's records depend on its own jobs and on the ticks that it's granted, which include
  // every tick of its holds.
  claim if succeeds {
    result.records.size == kernel.children.size and every at, child in kernel.children {
      are_records_of(result.records[at], child.schedule().after(result.parent.budgets(at)), ticks)
        and child.schedule().has_unbroken_holds(result.parent.budgets(at), 0)
    }
  }

  claim if succeeds {
    result.parent.now == ticks and result.parent.quotas() == kernel.parent.quotas()
  }

  // With no holds, those ticks depend on no subsystem's jobs.
  claim if succeeds and kernel.parent.allows_no_delay() {
    identical(result.parent, (old kernel).parent.alone_until(ticks))
  }

  // One that keeps to its costs misses no deadline.
  claim if succeeds {
    every at in 0..kernel.children.size {
      every subsystem: Subsystem {
        if is_provided_for(kernel, at, subsystem) { result.is_on_time(at) }
      }
    }
  }

  var meters = kernel.parent.quotas().map(quota => Meter { quota })
  var growing: Span? = none
  kernel.run(ticks, span => {
    if span.slot.use is :grant(at) and span.task is not none and span.activity != :wait {
      meters[at].add(span.slot)
    }

    if not is_traced { return }
    if edit growing is some(last)
        and last.slot.use == span.slot.use
        and last.task == span.task
        and last.activity == span.activity {
      last.slot.end = span.slot.end
    } else if replace(edit growing, span) is some(whole) {
      observe(whole)
    }
  })

  if growing is some(whole) { observe(whole) }
  outcome = Outcome {
    ticks,
    meters,
    records: kernel.children.map(child => child.records(ticks)),
    parent: proof_only(kernel.parent),
  }

  prove every at in 0..kernel.children.size {
    every subsystem: Subsystem {
      if is_provided_for(old kernel, at, subsystem) { outcome.is_on_time(at) }
    }
  } by {
    provision_is_enough(old kernel, at, subsystem, kernel.parent)
  }

  outcome
}
