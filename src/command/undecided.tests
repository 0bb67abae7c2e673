// Plans whose supply test can't be decided, or only just can.
import server/scenarios
import ../supply { PositiveTicks }
import ./tool { budgets, forty_tasks, refusal, tenths }

with scenarios

test "a system that fits isn't left undecided over a period that the command chose" {
  input = "switch 20000\nsubsystem a edf\n{forty_tasks(1_000_000_007, 100_000_001, 999)}"
  result = budgets("plan -", input: input)
  expect result.stderr == ""
  expect result.exit_code == 0 and result.stdout.contains("\naccepted: ")
}

test "a shorter period is only advised where it could settle the test" {
  reason = "as that would mean testing intervals of over 2^60 ticks"
  tasks = """
    task x cost 5022028047 period 63264109951
    task y cost 1481024199 period 71728383662
    task z cost 8564805149 period 69709108386
    task w cost 3038320592 period 38234330104
    """

  expect budgets("plan -", input: "switch 0\nsubsystem a edf period 134217728\n{tasks}") == refusal(
    4,
    "a: can't decide whether 40582116 ticks in every 134217728 are enough, {reason}; "
      + "try a shorter period",
  )
  expect budgets("plan -", input: "switch 0\nsubsystem a edf period 1000000\n{tasks}").exit_code
    == 0

  // The budget that's named is the whole one, with the tick that's set aside.
  holding = "switch 0\nsubsystem a edf period 134217728\n{tasks} hold 2"
  expect budgets("plan -", input: holding).stderr.contains("whether 40582117 ticks in")

  // The whole processor is the same supply at every period.
  for period in [100, 1] {
    full = tenths(10).replace("edf period 100", "edf period {period}") + " deadline 100929"
    expect budgets("plan -", input: full) == refusal(
      4,
      "a: can't decide whether the whole processor is enough, {reason}; "
        + "try lighter tasks or rounder task periods",
    )
  }
}

test "a team that's told to shorten its period gets an answer by doing so" (
  period: PositiveTicks,
  pays_to_switch: Bool,
) {
  full = tenths(10).replace("switch 0", if pays_to_switch { "switch 1" } else { "switch 0" })
    + " deadline 100929"
  first = budgets("plan -", input: full.replace("edf period 100", "edf period {period}"))
  retry = budgets("plan -", input: full.replace("edf period 100", "edf period 1"))
  expect retry.exit_code != 4 or not first.stderr.contains("try a shorter period")
}
