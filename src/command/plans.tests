// What `plan` prints.
import server/scenarios { CommandResult }
import ../model { coprime_tenths, spread_tasks }
import ./tool { budgets, simulator, simulator_plan, task_lines }

with scenarios

test "the plan for the simulator" {
  expect budgets("plan system", file: simulator) == CommandResult { stdout: simulator_plan }
}

test "an overloaded system is rejected, and each team still gets its budget" {
  team = "rm period 10\ntask t cost 4 period 25"
  expect budgets("plan -", input: "switch 2\nsubsystem a {team}\nsubsystem b {team}")
    == CommandResult {
      exit_code: 1,
      stdout: """
        a (rm): budget 3, period 10, 70.00% with switching
          set by task t, interval 25, demand 4
          worst supply 4, or 2 with one tick less

        b (rm): budget 3, period 10, 70.00% with switching
          set by task t, interval 25, demand 4
          worst supply 4, or 2 with one tick less

        rejected: budgets and switching take 140.00% of the processor

        """,
    }
}

test "a team whose deadline leaves no time to switch is told so" {
  expect budgets("plan -", input: "switch 2\nsubsystem a edf\ntask t cost 4 period 99 deadline 11")
    == CommandResult {
      exit_code: 1,
      stdout: """
        a (edf): no budget is enough
          fails at task t, interval 11, demand 4
          worst supply 3, with all that switching leaves of period 1000000000000

        rejected: not every subsystem has a budget

        """,
    }
}

test "a budget that only the long run determines" {
  input = "switch 0\nsubsystem a edf period 100\n{task_lines(coprime_tenths(9))}"
  expect budgets("plan -", input: input) == CommandResult {
    stdout: """
      a (edf): budget 91, period 100, 91.00% with switching
        set by task p10007, interval about 1.04e37 (the hyperperiod), demand at least 90 a period
        worst supply just under 91 a period, or just under 90 a period with one tick less

      accepted: budgets and switching take 91.00% of the processor

      """,
  }
}

test "a slow task's deadline is named if it's within a million of the shortest periods" {
  input = """
    switch 2
    subsystem a edf period 100
    task fast cost 300 period 2000
    task slow cost 3000000 period 60000000
    """

  stdout = """
    a (edf): budget 21, period 100, 25.00% with switching
      set by task fast, interval 60000000, demand 12000000
      worst supply 12599979, or 11999980 with one tick less

    accepted: budgets and switching take 25.00% of the processor

    """

  expect budgets("plan -", input: input) == CommandResult { stdout }
}

test "forty tasks on unrelated periods get a budget just above their load" {
  tasks = spread_tasks(40, first: 100_003, step: 22_501, thousandths: 800)
  input = "switch 20\nsubsystem a edf period 65536\n{task_lines(tasks)}"
  stdout = """
    a (edf): budget 52427, period 65536, 80.06% with switching
      set by task t0, interval about 1.49e192 (the hyperperiod), demand at least 52426 a period
      worst supply just under 52427 a period, or just under 52426 a period with one tick less

    accepted: budgets and switching take 80.06% of the processor

    """

  expect budgets("plan -", input: input) == CommandResult { stdout }
}

test "an overload of under a tick a period still shows as one" {
  tasks = "task busy cost 1000 period 1000\ntask rare cost 1 period 10000000"
  expect budgets("plan -", input: "switch 0\nsubsystem a edf period 100\n{tasks}")
    == CommandResult {
      exit_code: 1,
      stdout: """
        a (edf): no budget is enough
          fails at task busy, interval 10000000 (the hyperperiod), demand over 100 a period
          worst supply 100 a period, with all that switching leaves of period 100

        rejected: not every subsystem has a budget

        """,
    }
}

test "a period is chosen from a range, or from all" {
  input = """
    switch 1
    subsystem instruments edf period 5..12
      task attitude cost 6 period 60 deadline 45
      task map cost 12 period 120
    subsystem sound rm
      task mixer cost 5 period 40
    """

  stdout = """
    instruments (edf): budget 3, period 12, 41.67% with switching
      set by task attitude, interval 45, demand 6
      worst supply 9, or 5 with one tick less

    sound (rm): budget 5, period 22, 31.82% with switching
      set by task mixer, interval 40, demand 5
      worst supply 5, or 4 with one tick less

    accepted: budgets and switching take 73.49% of the processor

    """

  expect budgets("plan -", input: input) == CommandResult { stdout }
}

test "with no period given, forty tasks get a short one that's quick to test" {
  tasks = spread_tasks(40, first: 100_003, step: 22_501, thousandths: 800)
  file = "switch 20\nsubsystem a edf\n{task_lines(tasks)}"
  stdout = """
    a (edf): budget 54153, period 67693, 80.06% with switching
      set by task t0, interval about 1.49e192 (the hyperperiod), demand at least 54152 a period
      worst supply just under 54153 a period, or just under 54152 a period with one tick less

    accepted: budgets and switching take 80.06% of the processor

    """

  expect budgets("plan system", file: file) == CommandResult { stdout }
}

test "where a short period would be slow to test, a hundred tasks get a long one" {
  tasks = spread_tasks(100, first: 100_000_007, step: 9_000_001, thousandths: 800)
  file = "switch 20000\nsubsystem a edf\n{task_lines(tasks)}"
  stdout = """
    a (edf): budget 198523982, period 248123985, 80.03% with switching
      set by task t0, interval 100000007, demand 800000
      worst supply 800001, or 799999 with one tick less

    accepted: budgets and switching take 80.03% of the processor

    """

  expect budgets("plan system", file: file) == CommandResult { stdout }
}
