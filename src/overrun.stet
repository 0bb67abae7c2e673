// Makes chosen tasks take longer in a run than they declared.
import ./child { ActualCost, Child }
import ./description { System }
import ./subsystem { Subsystem }
import ./workload { Task }

pub data BadOverrun { argument: Text, problem: Problem }

pub table Problem | message: Str {
  bad_percent     | "the percentage must be a whole number from 100 to 1000000"
  no_match        | "there's no such subsystem or task"
}

type Percent = Int where 100 <= it <= 1_000_000

// With no task it covers all of the subsystem's, and with no percentage their jobs never finish.
type Overrun { subsystem: Text, task: Text?, percent: Percent? }

// Whether the argument is this task's name or its subsystem's, with or without a percentage.
pub spec fn names(argument: Str, subsystem: Subsystem, task: Task) -> Bool {
  target = target_of(argument)
  target == subsystem.name.bytes or target == subsystem.name.bytes + ['.'] + task.name.bytes
}

spec fn target_of(argument: Str) -> [u8] { argument.bytes[..argument.bytes.find_or_end('=')] }

pub spec fn is_spared(arguments: [Text], subsystem: Subsystem, task: Task) -> Bool {
  every argument in arguments { not names(argument, subsystem, task) }
}

// Whether it's a new scheduler for the subsystem, in which only the tasks that are named overrun.
pub spec fn is_set_up(child: Child, subsystem: Subsystem, arguments: [Text]) -> Bool {
  child.starts(subsystem) and every rank, task in subsystem.workload.tasks {
    if is_spared(arguments, subsystem, task) {
      child.costs()[rank] == task.cost
    } else {
      child.costs()[rank] >= task.cost
    }
  }
}

// Makes each subsystem's scheduler. An argument is `SUBSYSTEM[.TASK][=PERCENT]`, and where several
// cover one task, the last wins.
pub fn children_with(system: System, arguments: [Text]) -> List<Child> fails BadOverrun {
  claim if succeeds {
    result.size == system.subsystems.size
      and every at, subsystem in system.subsystems { is_set_up(result[at], subsystem, arguments) }
  }

  overruns = arguments.map(argument => parse(system, argument))
  system.subsystems.map(subsystem => {
    costs = subsystem.workload.tasks.map(task => actual_cost(subsystem, task, overruns))
    Child.new(subsystem, costs)
  })
}

fn parse(system: System, argument: Str) -> Overrun {
  claim if succeeds { result.is_target_of(argument) }

  (target, digits) = argument.cut('=')
  (subsystem, task) = target.cut('.')
  var overrun = Overrun { subsystem, task, percent: none }
  if digits is some(given) {
    overrun.percent = parse_percent(given) else fail BadOverrun { argument, problem: :bad_percent }
  }

  if not system.subsystems.any(
    team => team.workload.tasks.any(each => overrun.covers(team, each))
  ) {
    fail BadOverrun { argument, problem: :no_match }
  }

  overrun
}

fn parse_percent(digits: Str) -> Percent? { Percent.of(try digits.to_int()) }

fn Overrun.covers(self, subsystem: Subsystem, task: Task) -> Bool {
  @subsystem == subsystem.name and (@task is none or @task == task.name)
}

spec fn Overrun.is_target_of(self, argument: Str) -> Bool {
  target = target_of(argument)
  target
    == if @task is some(task) { @subsystem.bytes + ['.'] + task.bytes } else { @subsystem.bytes }
}

fn actual_cost(subsystem: Subsystem, task: Task, overruns: [Overrun]) -> ActualCost {
  overrun = overruns.last_where(each => each.covers(subsystem, task)) else return task.cost
  percent = overrun.percent else return Int.max_value()  // That's longer than any run.
  (task.cost * percent).ceil_div(100)
}
