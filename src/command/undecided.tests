// Plans whose supply test can't be decided, or only just can.
import server/scenarios { CommandResult }
import ../model { coprime_tenths, spread_tasks, undecidable_period, undecidable_tasks }
import ../supply { PositiveTicks }
import ./tool { budgets, refusal, task_lines }

with scenarios

test "a system that fits isn't left undecided over a period that the command chose" {
  tasks = spread_tasks(40, first: 1_000_000_007, step: 100_000_001, thousandths: 999)
  result = budgets("plan -", input: "switch 20000\nsubsystem a edf\n{task_lines(tasks)}")
  expect result.stderr == ""
  expect result.exit_code == 0 and result.stdout.contains("\naccepted: ")
}

fn plan_at(period: Int, tasks: Str, switch_cost: Int = 0) -> CommandResult {
  budgets("plan -", input: "switch {switch_cost}\nsubsystem a edf period {period}\n{tasks}")
}

// They fill the processor exactly, and the last is due a tick early.
fn full_load() -> Text { "{task_lines(coprime_tenths(10))} deadline 100929" }

test "a shorter period is only advised where it could settle the test" {
  reason = "as that would mean testing intervals of over 2^60 ticks"
  tasks = task_lines(undecidable_tasks())
  expect plan_at(undecidable_period, tasks) == refusal(
    4,
    "a: can't decide whether 40582116 ticks in every 134217728 are enough, {reason}; "
      + "try a shorter period",
  )
  expect plan_at(1_000_000, tasks).exit_code == 0

  // The budget that's named is the whole one, with the tick that's set aside.
  expect plan_at(undecidable_period, "{tasks} hold 2").stderr.contains("whether 40582117 ticks in")

  // The whole processor is the same supply at every period.
  for period in [100, 1] {
    expect plan_at(period, full_load()) == refusal(
      4,
      "a: can't decide whether the whole processor is enough, {reason}; "
        + "try lighter tasks or rounder task periods",
    )
  }
}

test "a team that's told to shorten its period gets an answer by doing so" (
  period: PositiveTicks,
  pays_to_switch: Bool,
) {
  switch_cost = if pays_to_switch { 1 } else { 0 }
  first = plan_at(period, full_load(), switch_cost)
  retry = plan_at(1, full_load(), switch_cost)
  expect retry.exit_code != 4 or not first.stderr.contains("try a shorter period")
}
