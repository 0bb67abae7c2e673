part of child

// Each task is in exactly one queue, in the place that its oldest unfinished job calls for.

spec fn places(queue: [Entry], rank: Int) -> Int { queue.count(entry => entry.rank == rank) }

spec fn are_queued_once(upcoming: [Entry], ready: [Entry], count: Int) -> Bool {
  every rank in 0..count { places(upcoming, rank) + places(ready, rank) == 1 }
}

spec fn are_upcoming(upcoming: [Entry], runners: [Runner]) -> Bool {
  every entry in upcoming {
    entry.rank < runners.size and entry.time == runners[entry.rank].release
  }
}

spec fn are_ready(ready: [Entry], runners: [Runner], is_edf: Bool, now: Int) -> Bool {
  every entry in ready {
    entry.rank < runners.size
      and runners[entry.rank].release <= now
      and entry.time
        == if is_edf { runners[entry.rank].release + runners[entry.rank].deadline } else { 0 }
  }
}

spec fn is_first_holding(ready: [Entry], runners: [Runner], held: Int) -> Bool {
  ready.first() is some(first) and first.rank < runners.size and held <= runners[first.rank].left
}

spec fn Child.is_first(self, rank: Int) -> Bool {
  @ready.items().first() is some(first) and first.rank == rank
}

// Whether this task is picked at `start`, and no release or drop can change that before `end`.
spec fn Child.stays_first(self, rank: Int, start: Int, end: Int) -> Bool {
  schedule = @stored()
  schedule.picks_until(rank, start, end)
    and (@held > 0 or every task in schedule.tasks { task.release <= start or task.release >= end })
}

// Whether every job that's released before `end` has been moved to the ready queue.
spec fn Child.has_released(self, end: Int) -> Bool {
  every entry in @upcoming.items() { entry.time >= end }
}

proof fn queues_decide(child: Child, start: Int, end: Int) {
  require child.has_released(end), child.clock <= start < end, child.held == 0
  claim every task in child.stored().tasks { task.release <= start or task.release >= end }
  claim if child.ready.items().first() is some(first) {
    child.stored().picks(first.rank, start)
  } else {
    every task in child.stored().tasks { task.release >= end }
  }
}
