// What `run` prints, with its options.
import server/scenarios { CommandResult, run_command }
import ./tool { budgets, with_tool }

with scenarios

// Each turn takes 5 ticks of every 10, a's first.
const pair = """
  switch 1
  subsystem a rm period 10
  task x cost 4 period 25
  subsystem b edf period 10
  task y cost 1 period 20
  task z cost 2 period 25
  """

const pair_plan = """
  a (rm): budget 3, period 10, 50.00% with switching
    set by task x, interval 25, demand 4
    worst supply 4, or 2 with one tick less

  b (edf): budget 3, period 10, 50.00% with switching
    set by task z, interval 25, demand 3
    worst supply 4, or 2 with one tick less

  accepted: budgets and switching take 100.00% of the processor

  """

test "the plan that a run begins with" {
  expect budgets("plan -", input: pair) == CommandResult { stdout: pair_plan }
}

// The exit code, and what's printed after the plan.
fn run_pair(options: Str) -> (Int, Text) {
  result = budgets("run - {options}", input: pair)
  (result.exit_code, "{result.stdout.trim_prefix(pair_plan).trim()}{result.stderr}")
}

test "a run, worked by hand" {
  expected = """
    subsystem  budget  most used in a period  used in all
    a               3                      3            8
    b               3                      3            7

    task  deadline  worst response  finished  missed
    a.x         25              17         2       0
    b.y         20               7         3       0
    b.z         25               9         2       0

    ran 50 ticks: 0 deadlines missed
    """

  expect run_pair("--ticks 50") == (0, expected)
}

test "a run lasts for ten jobs of the slowest task by default" {
  expect run_pair("").1.ends_with("ran 250 ticks: 0 deadlines missed")
}

test "a run of no ticks is refused" { expect run_pair("--ticks 0").0 == 2 }

test "a team that hangs uses just its budget, and misses only its own deadlines" {
  expected = """
    subsystem  budget  most used in a period  used in all
    a               3                      3           15
    b               3                      3            7

    task  deadline  worst response  finished  missed
    a.x         25               -         0       2
    b.y         20               7         3       0
    b.z         25               9         2       0

    ran 50 ticks: 2 deadlines missed
    """

  expect run_pair("--ticks 50 --overrun a") == (5, expected)
}

test "an overrun is rounded up, and the last that covers a task wins" {
  (exit_code, text) = run_pair("--ticks 20 --overrun b=101 --overrun b.z=200")
  expect exit_code == 0
  expect text.contains("b.y         20               8         1       0")
  expect text.contains("b.z         25              19         1       0")
}

test "a trace accounts for every tick" {
  expected = """
    0..1 enter a
    1..4 run a.x
    4..5 leave a
    5..6 enter b
    6..7 run b.y
    7..9 run b.z
    9..10 leave b
    10..11 enter a
    11..12 run a.x
    12..13 unused a

    subsystem
    """

  expect run_pair("--ticks 13 --trace").1.starts_with(expected)
}

test "a trace doesn't break a span at the end of a period" {
  whole = "switch 0\nsubsystem a rm period 1\ntask t cost 3 period 5"
  expect budgets("run - --ticks 5 --trace", input: whole).stdout
    .contains("\n\n0..3 run a.t\n3..5 unused a\n\n")
}

test "a rejected system isn't run" {
  input = pair.replace("switch 1", "switch 2")
  with_tool(() => {
    result = run_command("run -", input: input)
    expect result.exit_code == 1 and result == run_command("plan -", input: input)
  })
}

test "a rejected system isn't traced" {
  file = """
    switch 2
    subsystem motion rm period 15
      task actuators cost 6 period 40
    subsystem sound edf period 12
      task mixer cost 7 period 30
    """

  stdout = """
    motion (rm): budget 4, period 15, 53.34% with switching
      set by task actuators, interval 40, demand 6
      worst supply 7, or 4 with one tick less

    sound (edf): budget 5, period 12, 75.00% with switching
      set by task mixer, interval 30, demand 7
      worst supply 9, or 6 with one tick less

    rejected: budgets and switching take 128.34% of the processor

    """

  expect budgets("run system --trace", file: file) == CommandResult { exit_code: 1, stdout }
}

test "a task's overrun replaces its team's, and the default run allows for offsets" {
  file = """
    switch 1
    subsystem motion dm period 10
      task actuators cost 3 period 30 offset 7
      task washout cost 2 period 25
    subsystem sound edf period 10
      task mixer cost 2 period 20
    """

  stdout = """
    motion (dm): budget 4, period 10, 60.00% with switching
      set by task actuators, interval 30, demand 7
      worst supply 8, or 6 with one tick less

    sound (edf): budget 2, period 10, 40.00% with switching
      set by task mixer, interval 20, demand 2
      worst supply 2, or 1 with one tick less

    accepted: budgets and switching take 100.00% of the processor

    subsystem  budget  most used in a period  used in all
    motion          4                      4          124
    sound           2                      2           30

    task              deadline  worst response  finished  missed
    motion.washout          25              20        12       0
    motion.actuators        30             118         6       9
    sound.mixer             20               9        15       0

    ran 307 ticks: 9 deadlines missed

    """

  expect budgets("run system --overrun motion=400 --overrun motion.actuators=101", file: file)
    == CommandResult { exit_code: 5, stdout }
}
