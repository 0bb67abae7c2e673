// Runs in which a late job is dropped.
import server/scenarios { CommandResult }
import ./tool { budgets, simulator, simulator_plan }

with scenarios

test "the plan doesn't depend on late" {
  input = simulator.replace(" cost ", " late {each("drop", "finish")} cost ")
  expect budgets("plan -", input: input) == CommandResult { stdout: simulator_plan }
}

test "dropping a job that hangs spares its team's other tasks" {
  input = """
    switch 0
    subsystem panel edf period 5
      task needle cost 2 period 10
      task map cost 4 period 20 late drop
    """

  stdout = """
    panel (edf): budget 3, period 5, 60.00% with switching
      set by task needle, interval 20, demand 8
      worst supply 10, or 6 with one tick less

    accepted: budgets and switching take 60.00% of the processor

    0..2 run panel.needle
    2..3 run panel.map
    3..5 idle
    5..8 run panel.map
    8..10 idle
    10..12 run panel.needle
    12..13 run panel.map
    13..15 idle
    15..18 run panel.map
    18..20 idle
    20..22 run panel.needle
    22..23 run panel.map
    23..25 idle
    25..28 run panel.map
    28..30 idle
    30..32 run panel.needle
    32..33 run panel.map
    33..35 idle
    35..38 run panel.map
    38..40 idle

    subsystem  budget  most used in a period  used in all
    panel           3                      3           24

    task          deadline  worst response  finished  missed
    panel.needle        10               2         4       0
    panel.map           20               -         0       2

    ran 40 ticks: 2 deadlines missed

    """

  expect budgets("run - --ticks 40 --trace --overrun panel.map", input: input)
    == CommandResult { exit_code: 5, stdout }
}

test "with late finish, the same job drags its team down" {
  input = """
    switch 0
    subsystem panel edf period 5
      task needle cost 2 period 10
      task map cost 4 period 20 late finish
    """

  stdout = """
    panel (edf): budget 3, period 5, 60.00% with switching
      set by task needle, interval 20, demand 8
      worst supply 10, or 6 with one tick less

    accepted: budgets and switching take 60.00% of the processor

    0..2 run panel.needle
    2..3 run panel.map
    3..5 idle
    5..8 run panel.map
    8..10 idle
    10..12 run panel.needle
    12..13 run panel.map
    13..15 idle
    15..18 run panel.map
    18..20 idle
    20..23 run panel.map
    23..25 idle
    25..28 run panel.map
    28..30 idle
    30..33 run panel.map
    33..35 idle
    35..38 run panel.map
    38..40 idle

    subsystem  budget  most used in a period  used in all
    panel           3                      3           24

    task          deadline  worst response  finished  missed
    panel.needle        10               2         2       2
    panel.map           20               -         0       2

    ran 40 ticks: 4 deadlines missed

    """

  expect budgets("run - --ticks 40 --trace --overrun panel.map", input: input)
    == CommandResult { exit_code: 5, stdout }
}

test "a job is dropped in the middle of a budget, and the ticks that it ran are used" {
  input = """
    switch 0
    subsystem panel dm period 10
      task map late drop cost 4 period 20 deadline 12
      task log cost 2 period 40
    """

  stdout = """
    panel (dm): budget 6, period 10, 60.00% with switching
      set by task map, interval 12, demand 4
      worst supply 4, or 2 with one tick less

    accepted: budgets and switching take 60.00% of the processor

    0..6 run panel.map
    6..10 idle
    10..12 run panel.map
    12..14 run panel.log
    14..16 unused panel
    16..20 idle
    20..26 run panel.map
    26..30 idle
    30..32 run panel.map
    32..36 unused panel
    36..40 idle

    subsystem  budget  most used in a period  used in all
    panel           6                      6           18

    task       deadline  worst response  finished  missed
    panel.map        12               -         0       2
    panel.log        40              14         1       0

    ran 40 ticks: 2 deadlines missed

    """

  expect budgets("run - --ticks 40 --trace --overrun panel.map=300", input: input)
    == CommandResult { exit_code: 5, stdout }
}

test "a job that finishes exactly at its deadline is kept" {
  input = """
    switch 0
    subsystem panel rm period 4
      task map cost 2 period 12 deadline 6 late drop
    """

  stdout = """
    panel (rm): budget 2, period 4, 50.00% with switching
      set by task map, interval 6, demand 2
      worst supply 2, or 0 with one tick less

    accepted: budgets and switching take 50.00% of the processor

    0..2 run panel.map
    2..4 idle
    4..6 run panel.map
    6..8 idle
    8..10 unused panel
    10..12 idle
    12..14 run panel.map
    14..16 idle
    16..18 run panel.map
    18..20 idle
    20..22 unused panel
    22..24 idle

    subsystem  budget  most used in a period  used in all
    panel           2                      2            8

    task       deadline  worst response  finished  missed
    panel.map         6               6         2       0

    ran 24 ticks: 0 deadlines missed

    """

  expect budgets("run - --ticks 24 --trace --overrun panel.map=200", input: input)
    == CommandResult { stdout }
}

test "a job that another made late is dropped without having started" {
  input = """
    switch 0
    subsystem motion fp period 5
      task washout cost 3 period 40
      task buffet cost 2 period 10 late drop
    """

  stdout = """
    motion (fp): budget 4, period 5, 80.00% with switching
      set by task buffet, interval 10, demand 5
      worst supply 7, or 4 with one tick less

    accepted: budgets and switching take 80.00% of the processor

    0..4 run motion.washout
    4..5 idle
    5..9 run motion.washout
    9..10 idle
    10..14 run motion.washout
    14..15 idle
    15..17 run motion.buffet
    17..19 unused motion
    19..20 idle
    20..22 run motion.buffet
    22..24 unused motion
    24..25 idle
    25..29 unused motion
    29..30 idle
    30..32 run motion.buffet
    32..34 unused motion
    34..35 idle
    35..39 unused motion
    39..40 idle

    subsystem  budget  most used in a period  used in all
    motion          4                      4           18

    task            deadline  worst response  finished  missed
    motion.washout        40              14         1       0
    motion.buffet         10               7         3       1

    ran 40 ticks: 1 deadline missed

    """

  expect budgets("run - --ticks 40 --trace --overrun motion.washout=400", input: input)
    == CommandResult { exit_code: 5, stdout }
}

test "a job is dropped between its subsystem's budgets" {
  input = """
    switch 1
    subsystem motion rm period 10
      task actuators cost 2 period 20
    subsystem sound edf period 10
      task mixer cost 2 period 20 offset 3 late drop
      task engines cost 1 period 40
    """

  stdout = """
    motion (rm): budget 2, period 10, 40.00% with switching
      set by task actuators, interval 20, demand 2
      worst supply 2, or 1 with one tick less

    sound (edf): budget 2, period 10, 40.00% with switching
      set by task mixer, interval 20, demand 2
      worst supply 2, or 1 with one tick less

    accepted: budgets and switching take 80.00% of the processor

    0..1 enter motion
    1..3 run motion.actuators
    3..4 leave motion
    4..5 enter sound
    5..7 run sound.mixer
    7..8 leave sound
    8..10 idle
    10..11 enter motion
    11..13 unused motion
    13..14 leave motion
    14..15 enter sound
    15..17 run sound.mixer
    17..18 leave sound
    18..20 idle
    20..21 enter motion
    21..23 run motion.actuators
    23..24 leave motion
    24..25 enter sound
    25..26 run sound.engines
    26..27 run sound.mixer
    27..28 leave sound
    28..30 idle
    30..31 enter motion
    31..33 unused motion
    33..34 leave motion
    34..35 enter sound
    35..37 run sound.mixer
    37..38 leave sound
    38..40 idle
    40..41 enter motion
    41..43 run motion.actuators
    43..44 leave motion
    44..45 enter sound

    subsystem  budget  most used in a period  used in all
    motion          2                      2            6
    sound           2                      2            8

    task              deadline  worst response  finished  missed
    motion.actuators        20               3         3       0
    sound.mixer             20               -         0       2
    sound.engines           40              26         1       0

    ran 45 ticks: 2 deadlines missed

    """

  expect budgets("run - --ticks 45 --trace --overrun sound.mixer=400", input: input)
    == CommandResult { exit_code: 5, stdout }
}

test "a hold runs on past the deadline at which its job is dropped" {
  input = """
    switch 0
    subsystem a fp period 10
      task x cost 1 period 40
      task t cost 4 period 40 deadline 22 hold 3 after 1 late drop
    """

  result = budgets("run - --ticks 30 --trace --overrun a.x=1400", input: input)
  expect result.exit_code == 5
  expect result.stdout.contains("\n20..21 run a.t\n21..24 hold a.t\n24..27 unused a\n")
  expect result.stdout.contains("\na.t         22               -         0       1\n")
}

test "a hold that begins before its job is dropped is all traced and used" {
  file = """
    switch 0
    subsystem motion fp period 10
      task washout cost 1 period 40
      task buffet cost 4 period 40 deadline 22 hold 3 after 1 late drop
    """

  stdout = """
    motion (fp): budget 7, period 10, 70.00% with switching
      set by task buffet, interval 22, demand 5
      worst supply 7, or 4 with one tick less
      holds: 2 of each budget set aside, 0 of the demand is blocking

    accepted: budgets and switching take 70.00% of the processor

    0..7 run motion.washout
    7..10 idle
    10..17 run motion.washout
    17..20 idle
    20..21 run motion.buffet
    21..24 hold motion.buffet
    24..27 unused motion
    27..30 idle
    30..37 unused motion
    37..40 idle
    40..47 run motion.washout
    47..50 idle

    subsystem  budget  most used in a period  used in all
    motion          7                      7           25

    task            deadline  worst response  finished  missed
    motion.washout        40              17         1       0
    motion.buffet         22               -         0       1

    ran 50 ticks: 1 deadline missed

    """

  expect budgets("run system --ticks 50 --trace --overrun motion.washout=1400", file: file)
    == CommandResult { exit_code: 5, stdout }
}
