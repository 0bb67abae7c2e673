// Which descriptions and options are read, and how the others are refused.
import server/scenarios { CommandResult }
import ./tool { budgets, refusal, simulator }

with scenarios

test "an overrun that names nothing is refused before anything is printed" {
  argument = each("nobody", "motion.mixer=200", "motion.")
  expect budgets("run system --overrun {argument}", file: simulator)
    == refusal(2, "--overrun {argument}: there's no such subsystem or task")
}

test "an overrun can't name another subsystem's task" {
  file = """
    switch 1
    subsystem motion rm period 10
      task actuators cost 2 period 20
    subsystem sound edf period 10
      task mixer cost 2 period 20
    """

  expect budgets("run system --overrun motion.mixer=200", file: file)
    == refusal(2, "--overrun motion.mixer=200: there's no such subsystem or task")
}

test "an overrun with a mistaken percentage is refused before anything is printed" {
  argument = each("motion=", "motion=99", "motion=1000001")
  expect budgets("run system --overrun {argument}", file: simulator)
    == refusal(2, "--overrun {argument}: the percentage must be a whole number from 100 to 1000000")
}

test "failures are explained" {
  (name, message) = each(
    ("x", "x: no such file or folder"),
    ("system", "system:2: switch is given twice"),
    ("-", "-: there are no subsystems"),
  )

  expect budgets("plan {name}", file: "switch 1\nswitch 2") == refusal(2, message)
}

test "a hold that outlasts its job is refused, with its line" {
  input = "switch 1\nsubsystem motion rm\n  task buffet cost 10 period 400 hold 4 after 7\n"
  expect budgets("plan -", input: input)
    == refusal(2, "-:3: the hold ends after 11 ticks, which is more than the cost of 10")
}

test "a mistaken or repeated late is refused, with its line" {
  start = "switch 0\nsubsystem panel edf period 5\n  task needle cost 2 period 10 late drop\n"
  (fields, message) = each(
    ("late skip", "late must be drop or finish, not 'skip'"),
    ("late drop late drop", "late is given twice"),
  )

  expect budgets("plan system", file: "{start}  task map cost 4 period 20 {fields}\n")
    == refusal(2, "system:4: {message}")
}

test "a comment that would hide a task is refused, with its line and the character" {
  start = "switch 0\nsubsystem a edf period 10\ntask t cost 4 period 25"
  (comment, line, character) = each(
    (" # c\r", 3, "a lone CR (carriage return, U+000D)"),
    ("\n# added later\u{2028}", 4, "a line separator (U+2028)"),
  )

  expect budgets("plan system", file: "{start}{comment}task u cost 9 period 25\n")
    == refusal(2, "system:{line}: the comment has {character}, but a line only ends at LF or CR LF")
}

test "a comment may end at CR LF, and have tabs and accents" {
  input = "# café\tteam\r\nswitch 0 # c\r\nsubsystem a edf period 10 # c\r\n"
    + "task t cost 4 period 25 # c\r\ntask u cost 9 period 25 # c\r\n"
  stdout = """
    a (edf): budget 7, period 10, 70.00% with switching
      set by task u, interval 25, demand 13
      worst supply 14, or 12 with one tick less

    accepted: budgets and switching take 70.00% of the processor

    """

  expect budgets("plan -", input: input) == CommandResult { stdout }
}

test "joined files may each start with a byte order mark" {
  files = [
    "switch 1\n",
    "subsystem a edf period 10\ntask t cost 4 period 25\n",
    "# sound\nsubsystem b rm period 20\ntask u cost 5 period 60\n",
  ]

  stdout = """
    a (edf): budget 3, period 10, 50.00% with switching
      set by task t, interval 25, demand 4
      worst supply 4, or 2 with one tick less

    b (rm): budget 3, period 20, 25.00% with switching
      set by task u, interval 60, demand 5
      worst supply 6, or 4 with one tick less

    accepted: budgets and switching take 75.00% of the processor

    """

  expect budgets("plan system", file: files.map(file => "\u{feff}{file}").join(""))
    == CommandResult { stdout }
}
