// Plans and runs in which a job holds the processor.
import server/scenarios { CommandResult }
import ./tool { budgets }

with scenarios

test "a plan tells each team what its holds cost" {
  input = """
    switch 1
    subsystem instruments edf period 50
      task attitude cost 10 period 200 deadline 110
      task map cost 40 period 1000 hold 6 after 34
    subsystem motion rm period 40
      task buffet cost 20 period 800 hold 5
      task actuators cost 8 period 100 hold 3 after 2
    subsystem sound dm period 100
      task mixer cost 12 period 400
    """

  stdout = """
    instruments (edf): budget 20, period 50, 44.00% with switching
      set by task attitude, interval 110, demand 15
      worst supply 15, or 14 with one tick less
      holds: 5 of each budget set aside, 5 of the demand is blocking

    motion (rm): budget 15, period 40, 42.50% with switching
      set by task actuators, interval 100, demand 12
      worst supply 13, or 10 with one tick less
      holds: 4 of each budget set aside, 4 of the demand is blocking

    sound (dm): budget 4, period 100, 6.00% with switching
      set by task mixer, interval 400, demand 12
      worst supply 12, or 9 with one tick less

    accepted: budgets and switching take 92.50% of the processor

    """

  expect budgets("plan -", input: input) == CommandResult { stdout }
}

test "a team that a hold leaves no room for is told what it cost" {
  input = """
    switch 1
    subsystem motion dm period 20
      task actuators cost 4 period 50 deadline 25
      task buffet cost 10 period 400 hold 8
    """

  stdout = """
    motion (dm): no budget is enough
      fails at task actuators, interval 25, demand 11
      worst supply 7, with all that switching leaves of period 20
      holds: 7 of each budget set aside, 7 of the demand is blocking

    rejected: not every subsystem has a budget

    """

  expect budgets("plan -", input: input) == CommandResult { exit_code: 1, stdout }
}

test "a hold that delays other budgets is rejected, and a tie names the first" {
  input = """
    switch 1
    subsystem sound rm period 10
      task mixer cost 2 period 30
    subsystem instruments edf period 100
      task map cost 20 period 500 hold 9
    subsystem motion edf period 100
      task buffet cost 10 period 500 hold 9
    """

  stdout = """
    sound (rm): budget 1, period 10, 30.00% with switching
      set by task mixer, interval 30, demand 2
      worst supply 2, or 0 with one tick less

    instruments (edf): budget 13, period 100, 15.00% with switching
      set by task map, interval 500, demand 20
      worst supply 20, or 16 with one tick less
      holds: 8 of each budget set aside, 0 of the demand is blocking

    motion (edf): budget 11, period 100, 13.00% with switching
      set by task buffet, interval 500, demand 10
      worst supply 12, or 8 with one tick less
      holds: 8 of each budget set aside, 0 of the demand is blocking

    rejected: a hold in instruments delays other budgets, interval 10, demand 11

    """

  expect budgets("plan -", input: input) == CommandResult { exit_code: 1, stdout }
}

test "a hold that just leaves time for other budgets is accepted" {
  input = """
    switch 1
    subsystem sound rm period 10
      task mixer cost 2 period 30
    subsystem instruments edf period 100
      task map cost 20 period 500 hold 8
    subsystem motion edf period 100
      task buffet cost 10 period 500 hold 1
    """

  stdout = """
    sound (rm): budget 1, period 10, 30.00% with switching
      set by task mixer, interval 30, demand 2
      worst supply 2, or 0 with one tick less

    instruments (edf): budget 12, period 100, 14.00% with switching
      set by task map, interval 500, demand 20
      worst supply 20, or 16 with one tick less
      holds: 7 of each budget set aside, 0 of the demand is blocking

    motion (edf): budget 3, period 100, 5.00% with switching
      set by task buffet, interval 500, demand 10
      worst supply 12, or 8 with one tick less
      holds: 0 of each budget set aside, 0 of the demand is blocking

    accepted: budgets and switching take 49.00% of the processor

    """

  expect budgets("plan -", input: input) == CommandResult { stdout }
}

test "a job waits for the next budget if its hold won't fit in this one" {
  input = """
    switch 1
    subsystem motion fp period 10
      task actuators cost 2 period 40 deadline 30 offset 4
      task buffet cost 6 period 60 hold 3 after 2
    """

  stdout = """
    motion (fp): budget 4, period 10, 60.00% with switching
      set by task actuators, interval 30, demand 4
      worst supply 4, or 2 with one tick less
      holds: 2 of each budget set aside, 2 of the demand is blocking

    accepted: budgets and switching take 60.00% of the processor

    0..1 enter motion
    1..3 run motion.buffet
    3..4 wait motion.buffet
    4..5 run motion.actuators
    5..6 leave motion
    6..10 idle
    10..11 enter motion
    11..12 run motion.actuators
    12..15 hold motion.buffet
    15..16 leave motion
    16..20 idle
    20..21 enter motion
    21..22 run motion.buffet
    22..25 unused motion
    25..26 leave motion
    26..30 idle

    subsystem  budget  most used in a period  used in all
    motion          4                      4            8

    task              deadline  worst response  finished  missed
    motion.actuators        30               8         1       0
    motion.buffet           60              22         1       0

    ran 30 ticks: 0 deadlines missed

    """

  expect budgets("run - --ticks 30 --trace", input: input) == CommandResult { stdout }
}

test "a hold keeps a more urgent task waiting" {
  input = """
    switch 0
    subsystem motion edf period 20
      task actuators cost 2 period 60 deadline 50 offset 1
      task buffet cost 5 period 200 hold 4
    """

  stdout = """
    motion (edf): budget 8, period 20, 40.00% with switching
      set by task actuators, interval 50, demand 5
      worst supply 5, or 4 with one tick less
      holds: 3 of each budget set aside, 3 of the demand is blocking

    accepted: budgets and switching take 40.00% of the processor

    0..4 hold motion.buffet
    4..6 run motion.actuators
    6..7 run motion.buffet
    7..8 unused motion
    8..20 idle
    20..28 unused motion
    28..40 idle

    subsystem  budget  most used in a period  used in all
    motion          8                      7            7

    task              deadline  worst response  finished  missed
    motion.actuators        50               5         1       0
    motion.buffet          200               7         1       0

    ran 40 ticks: 0 deadlines missed

    """

  expect budgets("run - --ticks 40 --trace", input: input) == CommandResult { stdout }
}

test "a hold keeps a more urgent subsystem waiting, and a job that hangs holds once" {
  input = """
    switch 1
    subsystem sound rm period 10
      task mixer cost 2 period 30
    subsystem motion edf period 40
      task buffet cost 12 period 120 hold 5 after 4
    """

  stdout = """
    sound (rm): budget 1, period 10, 30.00% with switching
      set by task mixer, interval 30, demand 2
      worst supply 2, or 0 with one tick less

    motion (edf): budget 10, period 40, 30.00% with switching
      set by task buffet, interval 120, demand 12
      worst supply 12, or 10 with one tick less
      holds: 4 of each budget set aside, 0 of the demand is blocking

    accepted: budgets and switching take 60.00% of the processor

    0..1 enter sound
    1..2 run sound.mixer
    2..3 leave sound
    3..4 enter motion
    4..8 run motion.buffet
    8..13 hold motion.buffet
    13..14 enter sound
    14..15 run sound.mixer
    15..16 leave sound
    16..17 run motion.buffet
    17..18 leave motion
    18..20 idle
    20..21 enter sound
    21..22 unused sound
    22..23 leave sound
    23..30 idle
    30..31 enter sound
    31..32 run sound.mixer
    32..33 leave sound
    33..40 idle
    40..41 enter sound
    41..42 run sound.mixer
    42..43 leave sound
    43..44 enter motion
    44..50 run motion.buffet
    50..51 enter sound
    51..52 unused sound
    52..53 leave sound
    53..57 run motion.buffet
    57..58 leave motion
    58..60 idle
    60..61 enter sound
    61..62 run sound.mixer
    62..63 leave sound
    63..70 idle
    70..71 enter sound
    71..72 run sound.mixer
    72..73 leave sound
    73..80 idle
    80..81 enter sound
    81..82 unused sound
    82..83 leave sound
    83..84 enter motion
    84..90 run motion.buffet
    90..91 enter sound
    91..92 run sound.mixer
    92..93 leave sound
    93..97 run motion.buffet
    97..98 leave motion
    98..100 idle
    100..101 enter sound
    101..102 run sound.mixer
    102..103 leave sound
    103..110 idle
    110..111 enter sound
    111..112 unused sound
    112..113 leave sound
    113..120 idle

    subsystem  budget  most used in a period  used in all
    sound           1                      1            8
    motion         10                     10           30

    task           deadline  worst response  finished  missed
    sound.mixer          30              15         4       0
    motion.buffet       120               -         0       1

    ran 120 ticks: 1 deadline missed

    """

  expect budgets("run - --ticks 120 --trace --overrun motion", input: input)
    == CommandResult { exit_code: 5, stdout }
}

test "a trace merges neighboring holds" {
  whole = "switch 0\nsubsystem a rm period 1\ntask t cost 1 period 1 hold 1"
  expect budgets("run - --ticks 5 --trace", input: whole).stdout.contains("\n\n0..5 hold a.t\n\n")
}

test "a run can end in a hold" {
  long = "switch 0\nsubsystem a rm period 10\ntask t cost 4 period 100 hold 4"
  expect budgets("run - --ticks 3 --trace", input: long).stdout.contains("\n\n0..3 hold a.t\n\n")
}
