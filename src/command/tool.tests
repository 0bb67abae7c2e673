// The tests in this folder run the real main on a simulated machine. These are their helpers.
import server/scenarios { CommandResult, run_command }
import ../main
import ../workload { Task }

pub const simulator: Str = embed "../../examples/simulator.txt"
pub const simulator_plan: Str = embed "../../test/simulator-plan.out"

// Starts a machine whose file `system` holds `file`. A test should start only one, since
// `stet test --thorough` only damages the input of the first.
pub fn with_tool(file: Str = "", scene: fn()) {
  scenarios.run(main.main, autostart: false, files: [("system", file)], scene)
}

// Runs a test's one command on such a machine.
pub fn budgets(arguments: Str, input: Str = "", file: Str = "") -> CommandResult {
  var result = CommandResult {}
  with_tool(file, () => { result = run_command(arguments, input: input) })
  result
}

pub fn refusal(exit_code: u8, message: Str) -> CommandResult {
  CommandResult { exit_code, stderr: "budgets: {message}\n" }
}

// The lines that describe these tasks' costs and periods. More fields can be added to the last.
pub fn task_lines(tasks: [Task]) -> Text {
  tasks.map(task => "task {task.name} cost {task.cost} period {task.period}").join("\n")
}
