import random
import ./model { draw_tasks, with_drops, with_holds }

test "every part of the format" {
  system = parse("""
    # Ticks are microseconds.
    switch 3

    subsystem motion rm period 10..20  # a range
      task washout cost 2 late drop period 50
      task legs after 2 period 90 offset 4 hold 5 deadline 60 cost 7
    subsystem sound edf period 15
      task legs cost 1 period 40
    subsystem dials fp
      task needle cost 1 period 40
    """)

  expect system.switch_cost == 3
  expect system.subsystems.map(each => "{each.name} {each.policy.name}")
    == ["motion rm", "sound edf", "dials fp"]
  expect system.subsystems.map(each => (each.periods.shortest, each.periods.longest))
    == [(10, 20), (15, 15), (1, 1_000_000_000_000)]
  expect system.subsystems[0].workload.tasks == [
    Task { name: "washout", cost: 2, period: 50, deadline: 50, late: :drop },
    Task { name: "legs", cost: 7, period: 90, deadline: 60, offset: 4, hold: 5, after: 2 },
  ]
}

// Has the fields in any order, and may leave out those that have their defaults.
fn task_line(edit rng: random.Rng, task: Task) -> Text {
  var fields: List<Text> = ["cost {task.cost}", "period {task.period}"]
  if task.deadline < task.period or rng.below(2) == 0 { fields.push("deadline {task.deadline}") }
  if task.offset > 0 or rng.below(2) == 0 { fields.push("offset {task.offset}") }
  if task.hold > 0 {
    fields.push("hold {task.hold}")
    if task.after > 0 or rng.below(2) == 0 { fields.push("after {task.after}") }
  }

  if task.late == :drop or rng.below(2) == 0 { fields.push("late {task.late.name}") }
  rng.shuffle(edit fields)
  "task {task.name} {fields.join(" ")}\n"
}

test "each subsystem is made from the tasks written under it, in order" (seed: u32) {
  var rng = random.new(seed), text = "", described = List<Subsystem>()
  for name in ["sound", "motion", "dials"] {
    policy = Policy.all[rng.below(4)]
    periods = Periods { shortest: 1 + rng.below(5), longest: 5 + rng.below(5) }
    var tasks = with_holds(edit rng, draw_tasks(edit rng))
    tasks = with_drops(edit rng, tasks)
    rng.shuffle(edit tasks)  // so that they aren't in order of name
    text.add("subsystem {name} {policy.name} period {periods.shortest}..{periods.longest}\n")
    for task in tasks { text.add(task_line(edit rng, task)) }
    described.push(Subsystem.new(name, policy, tasks, periods))
  }

  expect parse("{text}switch 7") == System { switch_cost: 7, subsystems: described }
}

test "a file from Windows" {
  expect parse("\u{feff}switch 1\r\nsubsystem a rm\r\n\ttask t cost 1 period 2\r\n").switch_cost
    == 1
}

test "wherever files were joined, their marks and line endings change nothing" (
  marks: [Bool; 7],
  returns: [Bool; 7],
) {
  lines = [
    "switch 1",
    "# motion",
    "subsystem a rm",
    "  task t cost 1 period 9",
    "",
    "subsystem b edf",
    "task u cost 2 period 9",
  ]

  var joined = ""
  for at, line in lines {
    if marks[at] { joined.add("\u{feff}") }
    joined.add(if returns[at] { "{line}\r\n" } else { "{line}\n" })
  }

  expect parse(joined) == parse(lines.join("\n"))
}

fn mistake(text: Str) -> Text {
  _ = parse(text) catch e {
    return if e.line is some(line) { "{line}: {e.message}" } else { e.message }
  }

  "no mistake"
}

// Unicode's line breaks are the white space that doesn't print as a blank, apart from the tab.
fn shows_new_line(char: Char) -> Bool {
  char.is_space() and char.is_unsafe_to_print() and char != '\t'
}

test "a comment is refused if an editor would break it, and any other character is ignored" {
  start = "switch 0\r\nsubsystem a rm\ntask t cost 1 period 9"
  var refused = 0
  for code in u32(0)..0x1_0000 {
    char = Char.of(code) else continue
    if char == '\n' { continue }
    said = mistake("{start} # c{char}task")
    if shows_new_line(char) {
      expect said.starts_with("3: the comment has")
        and said.contains("U+{code.hex(4).upper_ascii()}")
      refused += 1
    } else {
      expect said == "no mistake"
    }
  }

  expect refused == 6
}

test "a CR is lone unless an LF follows it, and outside a comment it's still a space" {
  start = "switch 0\nsubsystem a rm\ntask t cost 1\rperiod\u{c}9"
  expect mistake("{start}\r# c\r\n") == "no mistake"
  expect mistake("{start} # c{each("\r", "\r\r\n")}").starts_with("3: the comment has a lone CR")
}

test "mistakes in the layout" {
  expect mistake("") == "there are no subsystems"
  expect mistake("subsystem a rm\ntask t cost 1 period 2") == "there's no line 'switch TICKS'"
  expect mistake("switch 1\nswitch 1") == "2: switch is given twice"
  expect mistake("switch") == "1: expected 'switch TICKS'"
  expect mistake("parent edf") == "1: expected switch, subsystem or task, not 'parent'"
  expect mistake("task t cost 1 period 2") == "1: a task must come after its subsystem"
  expect mistake("\nsubsystem a rm\n\n") == "2: subsystem a has no tasks"
  expect mistake("subsystem a rm\nsubsystem a edf") == "2: there's already a subsystem a"
  expect mistake("subsystem a fifo") == "1: the policy must be edf, rm, dm or fp, not 'fifo'"
  expect mistake("subsystem a rm period 9..8") == "1: the range 9..8 is empty"
  expect mistake("subsystem a rm period 9..").starts_with("1: period must be a whole number")
  expect mistake("subsystem a").starts_with("1: expected 'subsystem NAME POLICY")
  expect mistake("subsystem a.b rm").starts_with("1: a name may only have")
}

fn task_mistake(fields: Str) -> Text { mistake("switch 0\nsubsystem a rm\ntask t {fields}") }

test "only one mark is ignored, and only at the start of a line" {
  expect mistake("switch 1\n{each("\u{feff}", " ")}\u{feff}subsystem a rm")
    == "2: expected switch, subsystem or task, not '\u{feff}subsystem'"
}

test "mistakes in a task" {
  expect task_mistake("period 5") == "3: task t has no cost"
  expect task_mistake("cost 5") == "3: task t has no period"
  expect task_mistake("cost 5 period") == "3: period needs a number of ticks"
  expect task_mistake("cost 5 cost 5") == "3: cost is given twice"
  expect task_mistake("wcet 5")
    == "3: expected cost, period, deadline, offset, hold, after or late, not 'wcet'"
  expect task_mistake("cost 6 period 5") == "3: the cost of 6 is more than the deadline of 5"
  expect task_mistake("cost 1 period 5 deadline 6")
    == "3: the deadline of 6 is past the period of 5"
  expect task_mistake("cost 1 period 5\ntask t cost 1 period 5") == "4: a already has a task t"
  for word in ["0", "-1", "1.5", "1000000000001", "99999999999999999999"] {
    expect task_mistake("cost {word} period 5")
      == "3: cost must be a whole number from 1 to 1000000000000, not '{word}'"
  }
}

test "mistakes in a hold" {
  expect task_mistake("cost 5 period 9 after {each(0, 1)}") == "3: after needs a hold"
  expect task_mistake("cost 5 period 9 hold 1 hold 1") == "3: hold is given twice"
  expect task_mistake("cost 5 period 9 hold") == "3: hold needs a number of ticks"
  expect task_mistake("cost 5 period 9 hold 0")
    == "3: hold must be a whole number from 1 to 1000000000000, not '0'"
  expect task_mistake("cost 5 period 9 hold 1 after -1")
    == "3: after must be a whole number from 0 to 1000000000000, not '-1'"
  expect task_mistake("cost 5 period 9 {each("hold 6", "hold 2 after 4")}")
    == "3: the hold ends after 6 ticks, which is more than the cost of 5"
  expect task_mistake("cost 5 period 9 hold 1000000000000 after 1000000000000")
    == "3: the hold ends after 2000000000000 ticks, which is more than the cost of 5"
}

test "mistakes in what's done with a late job" {
  expect task_mistake("cost 5 period 9 late") == "3: late needs drop or finish"
  expect task_mistake("cost 5 late period 9") == "3: late must be drop or finish, not 'period'"
  word = each("skip", "Drop", "1")
  expect task_mistake("cost 5 period 9 late {word}")
    == "3: late must be drop or finish, not '{word}'"
  expect task_mistake("late {each("drop", "finish")} cost 5 period 9 late {each("drop", "finish")}")
    == "3: late is given twice"
}
