// The parent scheduler, which shares the processor between the subsystems' budgets.
import ./supply { Supply, Ticks }
import ./workload { Task, Workload }

// In each period, one switch enters a subsystem, and one returns to whatever that interrupted.
pub fn overhead(switch_cost: Ticks) -> Size { 2 * switch_cost }

// To the parent, each subsystem is one task.
pub fn load(supplies: [Supply], switch_cost: Ticks) -> Workload {
  Workload.new(supplies.map(supply => Task {
    name: "",
    cost: supply.budget + overhead(switch_cost),
    period: supply.period,
    deadline: supply.period,
  }))
}
