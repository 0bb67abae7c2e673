// What each team declares: its periodic tasks, and how they're scheduled.
import ./supply { PositiveTicks, Ticks }

// From `offset` on, a job is released every `period`, and needs `cost` ticks within `deadline`.
pub data Task {
  name: Text,
  cost: PositiveTicks,
  period: PositiveTicks,
  deadline: PositiveTicks,
  offset: Ticks = 0,
} where cost <= deadline <= period

// A task, and an interval over which some supply is too little for it.
pub data Bottleneck { task: Text, interval: Interval }

pub type Interval = ticks(length: Int, demand: Int)
