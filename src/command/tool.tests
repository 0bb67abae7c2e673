// The tests in this folder run the real main on a simulated machine. These are their helpers.
import server/scenarios { CommandResult, run_command }
import ../main
import ../model { coprime_tenths }

pub const simulator: Str = embed "../../examples/simulator.txt"
pub const simulator_plan: Str = embed "../../test/simulator-plan.out"

// Runs the command once, on a new machine whose file `system` holds `file`.
pub fn budgets(arguments: Str, input: Str = "", file: Str = "") -> CommandResult {
  var result = CommandResult {}
  scenarios.run(main.main, autostart: false, files: [("system", file)], () => {
    result = run_command(arguments, input: input)
  })

  result
}

pub fn refusal(exit_code: u8, message: Str) -> CommandResult {
  CommandResult { exit_code, stderr: "budgets: {message}\n" }
}

// Forty tasks on unrelated periods, which share a load of `thousandths` equally.
pub fn forty_tasks(first: Int, step: Int, thousandths: Int) -> Text {
  List
    .filled_by(40, number => {
      period = first + step * number
      "task t{number} cost {period * thousandths / 40_000} period {period}\n"
    })
    .join("")
}

// Tasks that each take exactly a tenth of the processor, and have a vast hyperperiod.
pub fn tenths(count: Int) -> Text {
  lines =
    coprime_tenths(count).map(task => "task {task.name} cost {task.cost} period {task.period}")
  "switch 0\nsubsystem a edf period 100\n" + lines.join("\n")
}
