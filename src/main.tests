// These tests run the real main on a simulated machine.
import server/scenarios { CommandResult, run_command, start_command }
import ./model { coprime_tenths }
import ./supply { PositiveTicks }

with scenarios

const simulator: Str = embed "../examples/simulator.txt"
const simulator_plan: Str = embed "../test/simulator-plan.out"

// Runs the command once, on a new machine whose file `system` holds `file`.
fn budgets(arguments: Str, input: Str = "", file: Str = "") -> CommandResult {
  var result = CommandResult {}
  scenarios.run(main, autostart: false, files: [("system", file)], () => {
    result = run_command(arguments, input: input)
  })

  result
}

test "the plan for the simulator" {
  expect budgets("plan system", file: simulator) == CommandResult { stdout: simulator_plan }
}

test "the plan doesn't depend on late" {
  input = simulator.replace(" cost ", " late {each("drop", "finish")} cost ")
  expect budgets("plan -", input: input) == CommandResult { stdout: simulator_plan }
}

test "an overloaded system is rejected, and each team still gets its budget" {
  team = "rm period 10\ntask t cost 4 period 25"
  expect budgets("plan -", input: "switch 2\nsubsystem a {team}\nsubsystem b {team}")
    == CommandResult {
      exit_code: 1,
      stdout: """
        a (rm): budget 3, period 10, 70.00% with switching
          set by task t, interval 25, demand 4
          worst supply 4, or 2 with one tick less

        b (rm): budget 3, period 10, 70.00% with switching
          set by task t, interval 25, demand 4
          worst supply 4, or 2 with one tick less

        rejected: budgets and switching take 140.00% of the processor

        """,
    }
}

test "a team whose deadline leaves no time to switch is told so" {
  expect budgets("plan -", input: "switch 2\nsubsystem a edf\ntask t cost 4 period 99 deadline 11")
    == CommandResult {
      exit_code: 1,
      stdout: """
        a (edf): no budget is enough
          fails at task t, interval 11, demand 4
          worst supply 3, with all that switching leaves of period 1000000000000

        rejected: not every subsystem has a budget

        """,
    }
}

// Tasks that each take exactly a tenth of the processor, and have a vast hyperperiod.
fn tenths(count: Int) -> Text {
  lines =
    coprime_tenths(count).map(task => "task {task.name} cost {task.cost} period {task.period}")
  "switch 0\nsubsystem a edf period 100\n" + lines.join("\n")
}

test "a budget that only the long run determines" {
  expect budgets("plan -", input: tenths(9)) == CommandResult {
    stdout: """
      a (edf): budget 91, period 100, 91.00% with switching
        set by task p10007, interval about 1.04e37 (the hyperperiod), demand at least 90 a period
        worst supply just under 91 a period, or just under 90 a period with one tick less

      accepted: budgets and switching take 91.00% of the processor

      """,
  }
}

test "a slow task's deadline is named if it's within a million of the shortest periods" {
  input = """
    switch 2
    subsystem a edf period 100
    task fast cost 300 period 2000
    task slow cost 3000000 period 60000000
    """

  stdout = """
    a (edf): budget 21, period 100, 25.00% with switching
      set by task fast, interval 60000000, demand 12000000
      worst supply 12599979, or 11999980 with one tick less

    accepted: budgets and switching take 25.00% of the processor

    """

  expect budgets("plan -", input: input) == CommandResult { stdout }
}

// Forty tasks on unrelated periods, which share a load of `thousandths` equally.
fn forty_tasks(first: Int, step: Int, thousandths: Int) -> Text {
  List
    .filled_by(40, number => {
      period = first + step * number
      "task t{number} cost {period * thousandths / 40_000} period {period}\n"
    })
    .join("")
}

test "forty tasks on unrelated periods get a budget just above their load" {
  input = "switch 20\nsubsystem a edf period 65536\n{forty_tasks(100_003, 22_501, 800)}"
  stdout = """
    a (edf): budget 52427, period 65536, 80.06% with switching
      set by task t0, interval about 1.49e192 (the hyperperiod), demand at least 52426 a period
      worst supply just under 52427 a period, or just under 52426 a period with one tick less

    accepted: budgets and switching take 80.06% of the processor

    """

  expect budgets("plan -", input: input) == CommandResult { stdout }
}

test "a system that fits isn't left undecided over a period that the command chose" {
  input = "switch 20000\nsubsystem a edf\n{forty_tasks(1_000_000_007, 100_000_001, 999)}"
  result = budgets("plan -", input: input)
  expect result.stderr == ""
  expect result.exit_code == 0 and result.stdout.contains("\naccepted: ")
}

test "an overload of under a tick a period still shows as one" {
  tasks = "task busy cost 1000 period 1000\ntask rare cost 1 period 10000000"
  expect budgets("plan -", input: "switch 0\nsubsystem a edf period 100\n{tasks}")
    == CommandResult {
      exit_code: 1,
      stdout: """
        a (edf): no budget is enough
          fails at task busy, interval 10000000 (the hyperperiod), demand over 100 a period
          worst supply 100 a period, with all that switching leaves of period 100

        rejected: not every subsystem has a budget

        """,
    }
}

test "a plan tells each team what its holds cost" {
  input = """
    switch 1
    subsystem instruments edf period 50
      task attitude cost 10 period 200 deadline 110
      task map cost 40 period 1000 hold 6 after 34
    subsystem motion rm period 40
      task buffet cost 20 period 800 hold 5
      task actuators cost 8 period 100 hold 3 after 2
    subsystem sound dm period 100
      task mixer cost 12 period 400
    """

  stdout = """
    instruments (edf): budget 20, period 50, 44.00% with switching
      set by task attitude, interval 110, demand 15
      worst supply 15, or 14 with one tick less
      holds: 5 of each budget set aside, 5 of the demand is blocking

    motion (rm): budget 15, period 40, 42.50% with switching
      set by task actuators, interval 100, demand 12
      worst supply 13, or 10 with one tick less
      holds: 4 of each budget set aside, 4 of the demand is blocking

    sound (dm): budget 4, period 100, 6.00% with switching
      set by task mixer, interval 400, demand 12
      worst supply 12, or 9 with one tick less

    accepted: budgets and switching take 92.50% of the processor

    """

  expect budgets("plan -", input: input) == CommandResult { stdout }
}

test "a team that a hold leaves no room for is told what it cost" {
  input = """
    switch 1
    subsystem motion dm period 20
      task actuators cost 4 period 50 deadline 25
      task buffet cost 10 period 400 hold 8
    """

  stdout = """
    motion (dm): no budget is enough
      fails at task actuators, interval 25, demand 11
      worst supply 7, with all that switching leaves of period 20
      holds: 7 of each budget set aside, 7 of the demand is blocking

    rejected: not every subsystem has a budget

    """

  expect budgets("plan -", input: input) == CommandResult { exit_code: 1, stdout }
}

test "a hold that delays other budgets is rejected, and a tie names the first" {
  input = """
    switch 1
    subsystem sound rm period 10
      task mixer cost 2 period 30
    subsystem instruments edf period 100
      task map cost 20 period 500 hold 9
    subsystem motion edf period 100
      task buffet cost 10 period 500 hold 9
    """

  stdout = """
    sound (rm): budget 1, period 10, 30.00% with switching
      set by task mixer, interval 30, demand 2
      worst supply 2, or 0 with one tick less

    instruments (edf): budget 13, period 100, 15.00% with switching
      set by task map, interval 500, demand 20
      worst supply 20, or 16 with one tick less
      holds: 8 of each budget set aside, 0 of the demand is blocking

    motion (edf): budget 11, period 100, 13.00% with switching
      set by task buffet, interval 500, demand 10
      worst supply 12, or 8 with one tick less
      holds: 8 of each budget set aside, 0 of the demand is blocking

    rejected: a hold in instruments delays other budgets, interval 10, demand 11

    """

  expect budgets("plan -", input: input) == CommandResult { exit_code: 1, stdout }
}

test "a hold that just leaves time for other budgets is accepted" {
  input = """
    switch 1
    subsystem sound rm period 10
      task mixer cost 2 period 30
    subsystem instruments edf period 100
      task map cost 20 period 500 hold 8
    subsystem motion edf period 100
      task buffet cost 10 period 500 hold 1
    """

  stdout = """
    sound (rm): budget 1, period 10, 30.00% with switching
      set by task mixer, interval 30, demand 2
      worst supply 2, or 0 with one tick less

    instruments (edf): budget 12, period 100, 14.00% with switching
      set by task map, interval 500, demand 20
      worst supply 20, or 16 with one tick less
      holds: 7 of each budget set aside, 0 of the demand is blocking

    motion (edf): budget 3, period 100, 5.00% with switching
      set by task buffet, interval 500, demand 10
      worst supply 12, or 8 with one tick less
      holds: 0 of each budget set aside, 0 of the demand is blocking

    accepted: budgets and switching take 49.00% of the processor

    """

  expect budgets("plan -", input: input) == CommandResult { stdout }
}

// Each turn takes 5 ticks of every 10, a's first.
const pair = """
  switch 1
  subsystem a rm period 10
  task x cost 4 period 25
  subsystem b edf period 10
  task y cost 1 period 20
  task z cost 2 period 25
  """

// The exit code, and what's printed after the plan.
fn run_pair(options: Str) -> (Int, Text) {
  plan_text = budgets("plan -", input: pair).stdout
  result = budgets("run - {options}", input: pair)
  (result.exit_code, "{result.stdout.trim_prefix(plan_text).trim()}{result.stderr}")
}

test "a run, worked by hand" {
  expected = """
    subsystem  budget  most used in a period  used in all
    a               3                      3            8
    b               3                      3            7

    task  deadline  worst response  finished  missed
    a.x         25              17         2       0
    b.y         20               7         3       0
    b.z         25               9         2       0

    ran 50 ticks: 0 deadlines missed
    """

  expect run_pair("--ticks 50") == (0, expected)
  expect run_pair("").1.ends_with("ran 250 ticks: 0 deadlines missed")
  expect run_pair("--ticks 0").0 == 2
}

test "a team that hangs uses just its budget, and misses only its own deadlines" {
  expected = """
    subsystem  budget  most used in a period  used in all
    a               3                      3           15
    b               3                      3            7

    task  deadline  worst response  finished  missed
    a.x         25               -         0       2
    b.y         20               7         3       0
    b.z         25               9         2       0

    ran 50 ticks: 2 deadlines missed
    """

  expect run_pair("--ticks 50 --overrun a") == (5, expected)
}

test "an overrun is rounded up, and the last that covers a task wins" {
  (exit_code, text) = run_pair("--ticks 20 --overrun b=101 --overrun b.z=200")
  expect exit_code == 0
  expect text.contains("b.y         20               8         1       0")
  expect text.contains("b.z         25              19         1       0")
}

test "a mistaken overrun is refused before anything is printed" {
  for argument in ["nobody", "motion.mixer=200", "motion."] {
    expect budgets("run - --overrun {argument}", input: simulator)
      == refusal(2, "--overrun {argument}: there's no such subsystem or task")
  }

  for argument in ["motion=", "motion=99", "motion=1000001"] {
    expect budgets("run - --overrun {argument}", input: simulator) == refusal(
      2,
      "--overrun {argument}: the percentage must be a whole number from 100 to 1000000",
    )
  }
}

test "a trace accounts for every tick" {
  expected = """
    0..1 enter a
    1..4 run a.x
    4..5 leave a
    5..6 enter b
    6..7 run b.y
    7..9 run b.z
    9..10 leave b
    10..11 enter a
    11..12 run a.x
    12..13 unused a

    subsystem
    """

  expect run_pair("--ticks 13 --trace").1.starts_with(expected)
}

test "a trace doesn't break a span at the end of a period" {
  whole = "switch 0\nsubsystem a rm period 1\ntask t cost 3 period 5"
  expect budgets("run - --ticks 5 --trace", input: whole).stdout
    .contains("\n\n0..3 run a.t\n3..5 unused a\n\n")
}

test "a job waits for the next budget if its hold won't fit in this one" {
  input = """
    switch 1
    subsystem motion fp period 10
      task actuators cost 2 period 40 deadline 30 offset 4
      task buffet cost 6 period 60 hold 3 after 2
    """

  stdout = """
    motion (fp): budget 4, period 10, 60.00% with switching
      set by task actuators, interval 30, demand 4
      worst supply 4, or 2 with one tick less
      holds: 2 of each budget set aside, 2 of the demand is blocking

    accepted: budgets and switching take 60.00% of the processor

    0..1 enter motion
    1..3 run motion.buffet
    3..4 wait motion.buffet
    4..5 run motion.actuators
    5..6 leave motion
    6..10 idle
    10..11 enter motion
    11..12 run motion.actuators
    12..15 hold motion.buffet
    15..16 leave motion
    16..20 idle
    20..21 enter motion
    21..22 run motion.buffet
    22..25 unused motion
    25..26 leave motion
    26..30 idle

    subsystem  budget  most used in a period  used in all
    motion          4                      4            8

    task              deadline  worst response  finished  missed
    motion.actuators        30               8         1       0
    motion.buffet           60              22         1       0

    ran 30 ticks: 0 deadlines missed

    """

  expect budgets("run - --ticks 30 --trace", input: input) == CommandResult { stdout }
}

test "a hold keeps a more urgent task waiting" {
  input = """
    switch 0
    subsystem motion edf period 20
      task actuators cost 2 period 60 deadline 50 offset 1
      task buffet cost 5 period 200 hold 4
    """

  stdout = """
    motion (edf): budget 8, period 20, 40.00% with switching
      set by task actuators, interval 50, demand 5
      worst supply 5, or 4 with one tick less
      holds: 3 of each budget set aside, 3 of the demand is blocking

    accepted: budgets and switching take 40.00% of the processor

    0..4 hold motion.buffet
    4..6 run motion.actuators
    6..7 run motion.buffet
    7..8 unused motion
    8..20 idle
    20..28 unused motion
    28..40 idle

    subsystem  budget  most used in a period  used in all
    motion          8                      7            7

    task              deadline  worst response  finished  missed
    motion.actuators        50               5         1       0
    motion.buffet          200               7         1       0

    ran 40 ticks: 0 deadlines missed

    """

  expect budgets("run - --ticks 40 --trace", input: input) == CommandResult { stdout }
}

test "a hold keeps a more urgent subsystem waiting, and a job that hangs holds once" {
  input = """
    switch 1
    subsystem sound rm period 10
      task mixer cost 2 period 30
    subsystem motion edf period 40
      task buffet cost 12 period 120 hold 5 after 4
    """

  stdout = """
    sound (rm): budget 1, period 10, 30.00% with switching
      set by task mixer, interval 30, demand 2
      worst supply 2, or 0 with one tick less

    motion (edf): budget 10, period 40, 30.00% with switching
      set by task buffet, interval 120, demand 12
      worst supply 12, or 10 with one tick less
      holds: 4 of each budget set aside, 0 of the demand is blocking

    accepted: budgets and switching take 60.00% of the processor

    0..1 enter sound
    1..2 run sound.mixer
    2..3 leave sound
    3..4 enter motion
    4..8 run motion.buffet
    8..13 hold motion.buffet
    13..14 enter sound
    14..15 run sound.mixer
    15..16 leave sound
    16..17 run motion.buffet
    17..18 leave motion
    18..20 idle
    20..21 enter sound
    21..22 unused sound
    22..23 leave sound
    23..30 idle
    30..31 enter sound
    31..32 run sound.mixer
    32..33 leave sound
    33..40 idle
    40..41 enter sound
    41..42 run sound.mixer
    42..43 leave sound
    43..44 enter motion
    44..50 run motion.buffet
    50..51 enter sound
    51..52 unused sound
    52..53 leave sound
    53..57 run motion.buffet
    57..58 leave motion
    58..60 idle
    60..61 enter sound
    61..62 run sound.mixer
    62..63 leave sound
    63..70 idle
    70..71 enter sound
    71..72 run sound.mixer
    72..73 leave sound
    73..80 idle
    80..81 enter sound
    81..82 unused sound
    82..83 leave sound
    83..84 enter motion
    84..90 run motion.buffet
    90..91 enter sound
    91..92 run sound.mixer
    92..93 leave sound
    93..97 run motion.buffet
    97..98 leave motion
    98..100 idle
    100..101 enter sound
    101..102 run sound.mixer
    102..103 leave sound
    103..110 idle
    110..111 enter sound
    111..112 unused sound
    112..113 leave sound
    113..120 idle

    subsystem  budget  most used in a period  used in all
    sound           1                      1            8
    motion         10                     10           30

    task           deadline  worst response  finished  missed
    sound.mixer          30              15         4       0
    motion.buffet       120               -         0       1

    ran 120 ticks: 1 deadline missed

    """

  expect budgets("run - --ticks 120 --trace --overrun motion", input: input)
    == CommandResult { exit_code: 5, stdout }
}

test "a trace merges neighboring holds, and a run can end in one" {
  whole = "switch 0\nsubsystem a rm period 1\ntask t cost 1 period 1 hold 1"
  expect budgets("run - --ticks 5 --trace", input: whole).stdout.contains("\n\n0..5 hold a.t\n\n")
  long = "switch 0\nsubsystem a rm period 10\ntask t cost 4 period 100 hold 4"
  expect budgets("run - --ticks 3 --trace", input: long).stdout.contains("\n\n0..3 hold a.t\n\n")
}

test "dropping a job that hangs spares its team's other tasks" {
  input = """
    switch 0
    subsystem panel edf period 5
      task needle cost 2 period 10
      task map cost 4 period 20 late drop
    """

  stdout = """
    panel (edf): budget 3, period 5, 60.00% with switching
      set by task needle, interval 20, demand 8
      worst supply 10, or 6 with one tick less

    accepted: budgets and switching take 60.00% of the processor

    0..2 run panel.needle
    2..3 run panel.map
    3..5 idle
    5..8 run panel.map
    8..10 idle
    10..12 run panel.needle
    12..13 run panel.map
    13..15 idle
    15..18 run panel.map
    18..20 idle
    20..22 run panel.needle
    22..23 run panel.map
    23..25 idle
    25..28 run panel.map
    28..30 idle
    30..32 run panel.needle
    32..33 run panel.map
    33..35 idle
    35..38 run panel.map
    38..40 idle

    subsystem  budget  most used in a period  used in all
    panel           3                      3           24

    task          deadline  worst response  finished  missed
    panel.needle        10               2         4       0
    panel.map           20               -         0       2

    ran 40 ticks: 2 deadlines missed

    """

  expect budgets("run - --ticks 40 --trace --overrun panel.map", input: input)
    == CommandResult { exit_code: 5, stdout }
}

test "with late finish, the same job drags its team down" {
  input = """
    switch 0
    subsystem panel edf period 5
      task needle cost 2 period 10
      task map cost 4 period 20 late finish
    """

  stdout = """
    panel (edf): budget 3, period 5, 60.00% with switching
      set by task needle, interval 20, demand 8
      worst supply 10, or 6 with one tick less

    accepted: budgets and switching take 60.00% of the processor

    0..2 run panel.needle
    2..3 run panel.map
    3..5 idle
    5..8 run panel.map
    8..10 idle
    10..12 run panel.needle
    12..13 run panel.map
    13..15 idle
    15..18 run panel.map
    18..20 idle
    20..23 run panel.map
    23..25 idle
    25..28 run panel.map
    28..30 idle
    30..33 run panel.map
    33..35 idle
    35..38 run panel.map
    38..40 idle

    subsystem  budget  most used in a period  used in all
    panel           3                      3           24

    task          deadline  worst response  finished  missed
    panel.needle        10               2         2       2
    panel.map           20               -         0       2

    ran 40 ticks: 4 deadlines missed

    """

  expect budgets("run - --ticks 40 --trace --overrun panel.map", input: input)
    == CommandResult { exit_code: 5, stdout }
}

test "a job is dropped in the middle of a budget, and the ticks that it ran are used" {
  input = """
    switch 0
    subsystem panel dm period 10
      task map late drop cost 4 period 20 deadline 12
      task log cost 2 period 40
    """

  stdout = """
    panel (dm): budget 6, period 10, 60.00% with switching
      set by task map, interval 12, demand 4
      worst supply 4, or 2 with one tick less

    accepted: budgets and switching take 60.00% of the processor

    0..6 run panel.map
    6..10 idle
    10..12 run panel.map
    12..14 run panel.log
    14..16 unused panel
    16..20 idle
    20..26 run panel.map
    26..30 idle
    30..32 run panel.map
    32..36 unused panel
    36..40 idle

    subsystem  budget  most used in a period  used in all
    panel           6                      6           18

    task       deadline  worst response  finished  missed
    panel.map        12               -         0       2
    panel.log        40              14         1       0

    ran 40 ticks: 2 deadlines missed

    """

  expect budgets("run - --ticks 40 --trace --overrun panel.map=300", input: input)
    == CommandResult { exit_code: 5, stdout }
}

test "a job that finishes exactly at its deadline is kept" {
  input = """
    switch 0
    subsystem panel rm period 4
      task map cost 2 period 12 deadline 6 late drop
    """

  stdout = """
    panel (rm): budget 2, period 4, 50.00% with switching
      set by task map, interval 6, demand 2
      worst supply 2, or 0 with one tick less

    accepted: budgets and switching take 50.00% of the processor

    0..2 run panel.map
    2..4 idle
    4..6 run panel.map
    6..8 idle
    8..10 unused panel
    10..12 idle
    12..14 run panel.map
    14..16 idle
    16..18 run panel.map
    18..20 idle
    20..22 unused panel
    22..24 idle

    subsystem  budget  most used in a period  used in all
    panel           2                      2            8

    task       deadline  worst response  finished  missed
    panel.map         6               6         2       0

    ran 24 ticks: 0 deadlines missed

    """

  expect budgets("run - --ticks 24 --trace --overrun panel.map=200", input: input)
    == CommandResult { stdout }
}

test "a job that another made late is dropped without having started" {
  input = """
    switch 0
    subsystem motion fp period 5
      task washout cost 3 period 40
      task buffet cost 2 period 10 late drop
    """

  stdout = """
    motion (fp): budget 4, period 5, 80.00% with switching
      set by task buffet, interval 10, demand 5
      worst supply 7, or 4 with one tick less

    accepted: budgets and switching take 80.00% of the processor

    0..4 run motion.washout
    4..5 idle
    5..9 run motion.washout
    9..10 idle
    10..14 run motion.washout
    14..15 idle
    15..17 run motion.buffet
    17..19 unused motion
    19..20 idle
    20..22 run motion.buffet
    22..24 unused motion
    24..25 idle
    25..29 unused motion
    29..30 idle
    30..32 run motion.buffet
    32..34 unused motion
    34..35 idle
    35..39 unused motion
    39..40 idle

    subsystem  budget  most used in a period  used in all
    motion          4                      4           18

    task            deadline  worst response  finished  missed
    motion.washout        40              14         1       0
    motion.buffet         10               7         3       1

    ran 40 ticks: 1 deadline missed

    """

  expect budgets("run - --ticks 40 --trace --overrun motion.washout=400", input: input)
    == CommandResult { exit_code: 5, stdout }
}

test "a job is dropped between its subsystem's budgets" {
  input = """
    switch 1
    subsystem motion rm period 10
      task actuators cost 2 period 20
    subsystem sound edf period 10
      task mixer cost 2 period 20 offset 3 late drop
      task engines cost 1 period 40
    """

  stdout = """
    motion (rm): budget 2, period 10, 40.00% with switching
      set by task actuators, interval 20, demand 2
      worst supply 2, or 1 with one tick less

    sound (edf): budget 2, period 10, 40.00% with switching
      set by task mixer, interval 20, demand 2
      worst supply 2, or 1 with one tick less

    accepted: budgets and switching take 80.00% of the processor

    0..1 enter motion
    1..3 run motion.actuators
    3..4 leave motion
    4..5 enter sound
    5..7 run sound.mixer
    7..8 leave sound
    8..10 idle
    10..11 enter motion
    11..13 unused motion
    13..14 leave motion
    14..15 enter sound
    15..17 run sound.mixer
    17..18 leave sound
    18..20 idle
    20..21 enter motion
    21..23 run motion.actuators
    23..24 leave motion
    24..25 enter sound
    25..26 run sound.engines
    26..27 run sound.mixer
    27..28 leave sound
    28..30 idle
    30..31 enter motion
    31..33 unused motion
    33..34 leave motion
    34..35 enter sound
    35..37 run sound.mixer
    37..38 leave sound
    38..40 idle
    40..41 enter motion
    41..43 run motion.actuators
    43..44 leave motion
    44..45 enter sound

    subsystem  budget  most used in a period  used in all
    motion          2                      2            6
    sound           2                      2            8

    task              deadline  worst response  finished  missed
    motion.actuators        20               3         3       0
    sound.mixer             20               -         0       2
    sound.engines           40              26         1       0

    ran 45 ticks: 2 deadlines missed

    """

  expect budgets("run - --ticks 45 --trace --overrun sound.mixer=400", input: input)
    == CommandResult { exit_code: 5, stdout }
}

test "a hold runs on past the deadline at which its job is dropped" {
  input = """
    switch 0
    subsystem a fp period 10
      task x cost 1 period 40
      task t cost 4 period 40 deadline 22 hold 3 after 1 late drop
    """

  result = budgets("run - --ticks 30 --trace --overrun a.x=1400", input: input)
  expect result.exit_code == 5
  expect result.stdout.contains("\n20..21 run a.t\n21..24 hold a.t\n24..27 unused a\n")
  expect result.stdout.contains("\na.t         22               -         0       1\n")
}

test "a rejected system isn't run" {
  input = pair.replace("switch 1", "switch 2")
  result = budgets("run -", input: input)
  expect result.exit_code == 1 and result == budgets("plan -", input: input)
}

fn refusal(exit_code: u8, message: Str) -> CommandResult {
  CommandResult { exit_code, stderr: "budgets: {message}\n" }
}

test "failures are explained" {
  expect budgets("plan x") == refusal(2, "x: no such file or folder")
  expect budgets("plan system", file: "switch 1\nswitch 2")
    == refusal(2, "system:2: switch is given twice")
  expect budgets("plan -", input: "") == refusal(2, "-: there are no subsystems")
}

test "a hold that outlasts its job is refused, with its line" {
  input = "switch 1\nsubsystem motion rm\n  task buffet cost 10 period 400 hold 4 after 7\n"
  expect budgets("plan -", input: input)
    == refusal(2, "-:3: the hold ends after 11 ticks, which is more than the cost of 10")
}

test "a mistaken or repeated late is refused, with its line" {
  start = "switch 0\nsubsystem panel edf period 5\n  task needle cost 2 period 10 late drop\n"
  expect budgets("plan system", file: "{start}  task map cost 4 period 20 late skip\n")
    == refusal(2, "system:4: late must be drop or finish, not 'skip'")
  expect budgets("plan system", file: "{start}  task map cost 4 period 20 late drop late drop\n")
    == refusal(2, "system:4: late is given twice")
}

test "a comment that would hide a task is refused, with its line and the character" {
  start = "switch 0\nsubsystem a edf period 10\ntask t cost 4 period 25"
  advice = "but a line only ends at LF or CR LF"
  expect budgets("plan system", file: "{start} # c\rtask u cost 9 period 25\n")
    == refusal(2, "system:3: the comment has a lone CR (carriage return, U+000D), {advice}")
  expect budgets("plan system", file: "{start}\n# added later\u{2028}task u cost 9 period 25\n")
    == refusal(2, "system:4: the comment has a line separator (U+2028), {advice}")
}

test "a comment may end at CR LF, and have tabs and accents" {
  input = "# café\tteam\r\nswitch 0 # c\r\nsubsystem a edf period 10 # c\r\n"
    + "task t cost 4 period 25 # c\r\ntask u cost 9 period 25 # c\r\n"
  stdout = """
    a (edf): budget 7, period 10, 70.00% with switching
      set by task u, interval 25, demand 13
      worst supply 14, or 12 with one tick less

    accepted: budgets and switching take 70.00% of the processor

    """

  expect budgets("plan -", input: input) == CommandResult { stdout }
}

test "joined files may each start with a byte order mark" {
  files = [
    "switch 1\n",
    "subsystem a edf period 10\ntask t cost 4 period 25\n",
    "# sound\nsubsystem b rm period 20\ntask u cost 5 period 60\n",
  ]

  stdout = """
    a (edf): budget 3, period 10, 50.00% with switching
      set by task t, interval 25, demand 4
      worst supply 4, or 2 with one tick less

    b (rm): budget 3, period 20, 25.00% with switching
      set by task u, interval 60, demand 5
      worst supply 6, or 4 with one tick less

    accepted: budgets and switching take 75.00% of the processor

    """

  expect budgets("plan system", file: files.map(file => "\u{feff}{file}").join(""))
    == CommandResult { stdout }
}

test "a shorter period is only advised where it could settle the test" {
  reason = "as that would mean testing intervals of over 2^60 ticks"
  tasks = """
    task x cost 5022028047 period 63264109951
    task y cost 1481024199 period 71728383662
    task z cost 8564805149 period 69709108386
    task w cost 3038320592 period 38234330104
    """

  expect budgets("plan -", input: "switch 0\nsubsystem a edf period 134217728\n{tasks}") == refusal(
    4,
    "a: can't decide whether 40582116 ticks in every 134217728 are enough, {reason}; "
      + "try a shorter period",
  )
  expect budgets("plan -", input: "switch 0\nsubsystem a edf period 1000000\n{tasks}").exit_code
    == 0

  // The budget that's named is the whole one, with the tick that's set aside.
  holding = "switch 0\nsubsystem a edf period 134217728\n{tasks} hold 2"
  expect budgets("plan -", input: holding).stderr.contains("whether 40582117 ticks in")

  // The whole processor is the same supply at every period.
  for period in [100, 1] {
    full = tenths(10).replace("edf period 100", "edf period {period}") + " deadline 100929"
    expect budgets("plan -", input: full) == refusal(
      4,
      "a: can't decide whether the whole processor is enough, {reason}; "
        + "try lighter tasks or rounder task periods",
    )
  }
}

test "a team that's told to shorten its period gets an answer by doing so" (
  period: PositiveTicks,
  pays_to_switch: Bool,
) {
  full = tenths(10).replace("switch 0", if pays_to_switch { "switch 1" } else { "switch 0" })
    + " deadline 100929"
  first = budgets("plan -", input: full.replace("edf period 100", "edf period {period}"))
  retry = budgets("plan -", input: full.replace("edf period 100", "edf period 1"))
  expect retry.exit_code != 4 or not first.stderr.contains("try a shorter period")
}

test "a reader that goes away ends the tool with 141" {
  scenarios.run(main, autostart: false, files: [("simulator", simulator)], () => {
    process = start_command("plan simulator")
    process.close_output()
    expect process.wait_for_exit(1m) == 141
  })
}
