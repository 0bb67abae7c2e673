import cli
import io
import system as host
import ./description { System }
import ./plan { Plan }
import ./report

// Finds the smallest periodic budget that each subsystem needs.
type Command =
  | plan(file: cli.FileOrDash)  // print each subsystem's budget, and what determines it

Command is cli.Cli

table Exit    | code: u8 {
  ok          | 0
  rejected    | 1
  bad_input   | 2
  output_lost | 3
  undecided   | 4
}

type Failure { exit: Exit, message: Text }

fn main() -> u8 {
  command = cli.read<Command>("budgets") catch e { return cli.report(e) }
  exit = perform(command) catch e {
    failure = match e {
      Failure(known) => known
      io.Error(reason) => Failure {
        exit: :output_lost,
        message: "the output is incomplete: {reason}",
      }
    }

    return io.report(failure.exit.code, "budgets: {host.unquoted_line(failure.message)}")
  }

  exit.code
}

fn perform(command: Command) -> Exit {
  match command {
    :plan(file) => if print_plan(read_system(file)).verdict is :accepted(_, _) {
      :ok
    } else {
      :rejected
    }
  }
}

fn read_system(file: cli.FileOrDash) -> System {
  bytes = io.reader_or_stdin(file.path()).read_all() catch e { fail bad_input("{e.unquoted()}") }
  text = bytes.utf8() else fail bad_input("{file.text()}: it isn't UTF-8")
  description.parse(text) catch mistake {
    place = if mistake.line is some(line) { "{file.text()}:{line}" } else { "{file.text()}" }
    fail bad_input("{place}: {mistake.message}")
  }
}

fn bad_input(take message: Text) -> Failure { Failure { exit: :bad_input, message } }

fn print_plan(system: System) -> Plan {
  chosen = Plan.new(system) catch e {
    fail Failure {
      exit: :undecided,
      message: "{e.subsystem}: can't decide whether {e.supply.budget} ticks in every {e.supply.period} "
        + "are enough, as that would mean testing intervals of over 2^60 ticks",
    }
  }

  io.with_stdout(add => add(report.plan_text(system, chosen)))
  chosen
}
