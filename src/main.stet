import cli
import io
import system as host
import ./description { System }
import ./kernel { Kernel }
import ./overrun
import ./plan { Plan }
import ./report
import ./trial

// Finds the smallest periodic budget that each subsystem needs, and runs them beneath one parent.
type Command =
  | plan(file: cli.FileOrDash)             // print each subsystem's budget, and what determines it
  | run(file: cli.FileOrDash, RunOptions)  // do that, and then run the kernel

data RunOptions {
  ticks: trial.RunTicks?,  // how long to run (default: ten jobs of every task)
  // SUBSYSTEM[.TASK]=PERCENT of the declared cost, or with no percentage, hang
  overruns: List<Text>,
  trace: Bool,  // print what the processor does at each moment
}

Command is cli.Cli
RunOptions is cli.Cli { overruns as "--overrun WHO" }

table Exit    | code: u8 {
  ok          | 0
  rejected    | 1
  bad_input   | 2
  output_lost | 3
  undecided   | 4
  missed      | 5
}

type Failure { exit: Exit, message: Text }

fn main() -> u8 {
  command = cli.read<Command>("budgets") catch e { return cli.report(e) }
  exit = perform(command) catch e {
    failure = match e {
      Failure(known) => known
      io.Error(reason) => Failure {
        exit: :output_lost,
        message: "the output is incomplete: {reason}",
      }
    }

    return io.report(failure.exit.code, "budgets: {host.unquoted_line(failure.message)}")
  }

  exit.code
}

fn perform(command: Command) -> Exit {
  match command {
    :plan(file) => plan_system(read_system(file))
    :run(file, options) => run_system(read_system(file), options)
  }
}

fn plan_system(system: System) -> Exit {
  if print_plan(system).verdict is :accepted(_, _) { :ok } else { :rejected }
}

fn run_system(system: System, options: RunOptions) -> Exit {
  // In what's reported, a subsystem has missed no deadline unless `--overrun` named one of its
  // tasks.
  claim before report.outcome_text(_, outcome) {
    every at, subsystem in system.subsystems {
      if every task in subsystem.workload.tasks {
        overrun.is_spared(options.overruns, subsystem, task)
      } {
        outcome.is_on_time(at)
      }
    }
  }

  claim if succeeds and options.overruns.is_empty() { result is :ok | :rejected }

  children = overrun.children_with(system, options.overruns) catch e {
    fail bad_input("--overrun {e.argument}: {e.problem.message}")
  }

  :accepted(_, parent) = print_plan(system).verdict else return :rejected
  kernel = Kernel.new(parent, children)
  prove every at, subsystem in system.subsystems {
    kernel.children[at].schedule().delays_at_most(subsystem.set_aside())
  }

  prove every at, subsystem in system.subsystems {
    if every task in subsystem.workload.tasks {
      overrun.is_spared(options.overruns, subsystem, task)
    } {
      trial.is_provided_for(kernel, at, subsystem)
    }
  }

  ticks = options.ticks else trial.default_ticks(system)
  var missed = 0
  io.with_stdout(add => {
    add("\n")
    outcome = trial.run(kernel, ticks, options.trace, span => add(report.span_line(system, span)))
    if options.trace { add("\n") }
    add(report.outcome_text(system, outcome))
    missed = outcome.missed()
  })

  if missed == 0 { :ok } else { :missed }
}

fn read_system(file: cli.FileOrDash) -> System {
  bytes = io.reader_or_stdin(file.path()).read_all() catch e { fail bad_input("{e.unquoted()}") }
  text = bytes.utf8() else fail bad_input("{file.text()}: it isn't UTF-8")
  description.parse(text) catch mistake {
    place = if mistake.line is some(line) { "{file.text()}:{line}" } else { "{file.text()}" }
    fail bad_input("{place}: {mistake.message}")
  }
}

fn bad_input(take message: Text) -> Failure { Failure { exit: :bad_input, message } }

fn print_plan(system: System) -> Plan {
  chosen = Plan.new(system) catch e {
    fail Failure { exit: :undecided, message: report.undecided_text(e) }
  }

  io.with_stdout(add => add(report.plan_text(system, chosen)))
  chosen
}
