// Plans whose supply test can't be decided, or only just can.
import server/scenarios { run_command }
import ../model { coprime_tenths, spread_tasks, undecidable_period, undecidable_tasks }
import ../supply { PositiveTicks }
import ./tool { budgets, refusal, task_lines, with_tool }

with scenarios

test "a system that fits isn't left undecided over a period that the command chose" {
  tasks = spread_tasks(40, first: 1_000_000_007, step: 100_000_001, thousandths: 999)
  result = budgets("plan -", input: "switch 20000\nsubsystem a edf\n{task_lines(tasks)}")
  expect result.stderr == ""
  expect result.exit_code == 0 and result.stdout.contains("\naccepted: ")
}

const reason = "as that would mean testing intervals of over 2^60 ticks"

fn team_at(period: Int, tasks: Str, switch_cost: Int = 0) -> Text {
  "switch {switch_cost}\nsubsystem a edf period {period}\n{tasks}"
}

test "the budget that can't be decided is named whole, with any tick that's set aside" {
  (hold, budget) = each(("", 40582116), (" hold 2", 40582117))
  input = team_at(undecidable_period, "{task_lines(undecidable_tasks())}{hold}")
  expect budgets("plan -", input: input) == refusal(
    4,
    "a: can't decide whether {budget} ticks in every 134217728 are enough, {reason}; "
      + "try a shorter period",
  )
}

test "one undecided team means that no plan is printed for any" {
  file = """
    switch 0
    subsystem sound rm period 10
    task mixer cost 2 period 30
    subsystem slow edf period {undecidable_period}
    {task_lines(undecidable_tasks())} hold 2
    """

  expect budgets("plan system", file: file) == refusal(
    4,
    "slow: can't decide whether 40582117 ticks in every 134217728 are enough, {reason}; "
      + "try a shorter period",
  )
}

test "a shorter period does settle that test" {
  input = team_at(1_000_000, task_lines(undecidable_tasks()))
  expect budgets("plan -", input: input).exit_code == 0
}

// They fill the processor exactly, and the last is due a tick early.
fn full_load() -> Text { "{task_lines(coprime_tenths(10))} deadline 100929" }

test "a shorter period isn't advised for the whole processor, which is the same at any" {
  expect budgets("plan -", input: team_at(each(100, 1), full_load())) == refusal(
    4,
    "a: can't decide whether the whole processor is enough, {reason}; "
      + "try lighter tasks or rounder task periods",
  )
}

test "a team that's told to shorten its period gets an answer by doing so" (
  period: PositiveTicks,
  pays_to_switch: Bool,
) {
  switch_cost = if pays_to_switch { 1 } else { 0 }
  with_tool(() => {
    first = run_command("plan -", input: team_at(period, full_load(), switch_cost))
    retry = run_command("plan -", input: team_at(1, full_load(), switch_cost))
    expect retry.exit_code != 4 or not first.stderr.contains("try a shorter period")
  })
}
