// Makes chosen tasks take longer in a run than they declared.
import ./child { ActualCost, Child }
import ./description { System }
import ./subsystem { Subsystem }
import ./workload { Task }

pub data BadOverrun { argument: Text, problem: Problem }

pub table Problem | message: Str {
  bad_percent     | "the percentage must be a whole number from 100 to 1000000"
  no_match        | "there's no such subsystem or task"
}

type Percent = Int where 100 <= it <= 1_000_000

// With no task it covers all of the subsystem's, and with no percentage their jobs never finish.
type Overrun { subsystem: Text, task: Text?, percent: Percent? }

// Makes each subsystem's scheduler. An argument is `SUBSYSTEM[.TASK][=PERCENT]`, and where several
// cover one task, the last wins.
pub fn children_with(system: System, arguments: [Text]) -> List<Child> fails BadOverrun {
  claim if succeeds {
    result.size == system.subsystems.size
      and every at, subsystem in system.subsystems { result[at].starts(subsystem) }
  }

  overruns = arguments.map(argument => parse(system, argument))
  system.subsystems.map(subsystem => {
    costs = subsystem.workload.tasks.map(task => actual_cost(subsystem, task, overruns))
    Child.new(subsystem, costs)
  })
}

fn parse(system: System, argument: Str) -> Overrun {
  (target, digits) = argument.cut('=')
  (subsystem, task) = target.cut('.')
  var overrun = Overrun { subsystem, task, percent: none }
  if digits is some(given) {
    overrun.percent = parse_percent(given) else fail BadOverrun { argument, problem: :bad_percent }
  }

  if not system.subsystems.any(
    team => team.workload.tasks.any(each => overrun.covers(team, each))
  ) {
    fail BadOverrun { argument, problem: :no_match }
  }

  overrun
}

fn parse_percent(digits: Str) -> Percent? { Percent.of(try digits.to_int()) }

fn Overrun.covers(self, subsystem: Subsystem, task: Task) -> Bool {
  @subsystem == subsystem.name and (@task is none or @task == task.name)
}

fn actual_cost(subsystem: Subsystem, task: Task, overruns: [Overrun]) -> ActualCost {
  overrun = overruns.last_where(each => each.covers(subsystem, task)) else return task.cost
  percent = overrun.percent else return Int.max_value()  // That's longer than any run.
  (task.cost * percent).ceil_div(100)
}
