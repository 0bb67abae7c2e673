// Reads a system's description. README.md gives the format.
import ./subsystem { Periods, Policy, Subsystem }
import ./supply { Ticks, max_ticks }
import ./workload { Late, Task }

pub data System { switch_cost: Ticks, subsystems: List<Subsystem> }

// `line` is none for a mistake in the description as a whole.
pub data Mistake { line: Int?, message: Text }

pub fn parse(text: Str) -> System fails Mistake {
  var draft = Draft {}
  for index, line in text.lines() {
    // Files are joined, and each may have started with a byte order mark.
    draft.add_line(
      without_comment(line.trim_prefix("\u{feff}")).words().list(),
      index + 1,
    ) catch e {
      fail Mistake { line: index + 1, message: e.message }
    }
  }

  var subsystems = List<Subsystem>()
  for name, section in draft.sections {
    if section.tasks.is_empty() {
      fail Mistake { line: section.line, message: "subsystem {name} has no tasks" }
    }

    subsystems.push(Subsystem.new(name, section.policy, section.tasks.values(), section.periods))
  }

  if subsystems.is_empty() {
    fail Mistake { line: none, message: "there are no subsystems" }
  }

  // With a default of 0, a forgotten line would give budgets that no real kernel could honor.
  switch_cost = draft.switch_cost
    else fail Mistake { line: none, message: "there's no line 'switch TICKS'" }

  System { switch_cost, subsystems }
}

type Draft {
  switch_cost: Ticks? = none,
  sections: Map<Text, Section> = Map(),
  current: Text? = none,
}

type Section { line: Int, policy: Policy, periods: Periods, tasks: Map<Text, Task> = Map() }
type BadLine { message: Text }

fn bad(take message: Text) -> BadLine { BadLine { message } }

// An editor may show what follows one of these on a new line, which a comment would swallow.
table line_break_name(char: Char) -> Str? {
  '\r'       => "a lone CR (carriage return, U+000D)"
  '\u{b}'    => "a vertical tab (U+000B)"
  '\u{c}'    => "a form feed (U+000C)"
  '\u{85}'   => "a next line character (U+0085)"
  '\u{2028}' => "a line separator (U+2028)"
  '\u{2029}' => "a paragraph separator (U+2029)"
  else       => none
}

fn without_comment(line: Str) -> Str {
  (content, some(comment)) = line.cut('#') else return line
  for char in comment.chars {
    if line_break_name(char) is some(name) {
      fail bad("the comment has {name}, but a line only ends at LF or CR LF")
    }
  }

  content
}

fn Draft.add_line(edit self, words: [Str], line: Int) {
  match words {
    [] => {}
    ["switch", ticks] => @set_switch_cost(parse_ticks("switch", ticks, least: 0))
    ["subsystem", name, policy] => @add_subsystem(name, policy, Periods {}, line)
    ["subsystem", name, policy, "period", range] =>
      @add_subsystem(name, policy, parse_periods(range), line)
    ["task", name, ..] => @add_task(parse_task(name, words[2..]))
    ["switch", ..] => fail bad("expected 'switch TICKS'")
    ["subsystem", ..] => fail bad("expected 'subsystem NAME POLICY [period TICKS[..TICKS]]'")
    ["task"] => fail bad("expected 'task NAME cost TICKS period TICKS'")
    else => fail bad("expected switch, subsystem or task, not '{words[0]}'")
  }
}

fn Draft.set_switch_cost(edit self, ticks: Ticks) {
  if @switch_cost is not none { fail bad("switch is given twice") }
  @switch_cost = ticks
}

fn Draft.add_subsystem(edit self, name: Str, policy_name: Str, periods: Periods, line: Int) {
  check_name(name)
  if @sections.has(name) { fail bad("there's already a subsystem {name}") }
  policy = Policy.from_name(policy_name)
    else fail bad("the policy must be edf, rm, dm or fp, not '{policy_name}'")
  @sections[name] = Section { line, policy, periods }
  @current = name
}

fn Draft.add_task(edit self, take task: Task) {
  current = @current else fail bad("a task must come after its subsystem")
  edit section = @sections.get(current) else panic("the current section was added")
  if section.tasks.has(task.name) { fail bad("{current} already has a task {task.name}") }
  section.tasks[task.name] = task
}

table Field | needs: Str {
  cost      | "a number of ticks"
  period    | "a number of ticks"
  deadline  | "a number of ticks"
  offset    | "a number of ticks"
  hold      | "a number of ticks"
  after     | "a number of ticks"
  late      | "drop or finish"
}

// What a task's line has given so far.
type Fields {
  cost: Ticks? = none,
  period: Ticks? = none,
  deadline: Ticks? = none,
  offset: Ticks = 0,
  hold: Ticks? = none,
  after: Ticks? = none,
  late: Late = :finish,
}

fn parse_fields(words: [Str]) -> Fields {
  var fields = Fields {}, given = List<Field>()
  for pair in words.chunks(2) {
    field = Field.from_name(pair[0])
      else fail bad("expected cost, period, deadline, offset, hold, after or late, not '{pair[0]}'")
    [_, word] = pair else fail bad("{field.name} needs {field.needs}")
    if given.has(field) { fail bad("{field.name} is given twice") }
    given.push(field)
    match field {
      :cost => fields.cost = parse_ticks(field.name, word, least: 1)
      :period => fields.period = parse_ticks(field.name, word, least: 1)
      :deadline => fields.deadline = parse_ticks(field.name, word, least: 1)
      :offset => fields.offset = parse_ticks(field.name, word, least: 0)
      :hold => fields.hold = parse_ticks(field.name, word, least: 1)
      :after => fields.after = parse_ticks(field.name, word, least: 0)
      :late => fields.late = parse_late(word)
    }
  }

  fields
}

fn parse_late(word: Str) -> Late {
  Late.from_name(word) else fail bad("late must be drop or finish, not '{word}'")
}

fn parse_task(name: Str, words: [Str]) -> Task {
  check_name(name)
  fields = parse_fields(words)
  cost = fields.cost else fail bad("task {name} has no cost")
  period = fields.period else fail bad("task {name} has no period")
  deadline = fields.deadline else period
  if deadline > period {
    fail bad("the deadline of {deadline} is past the period of {period}")
  }

  if cost > deadline {
    fail bad("the cost of {cost} is more than the deadline of {deadline}")
  }

  if fields.after is not none and fields.hold is none { fail bad("after needs a hold") }
  hold = fields.hold else 0
  after = fields.after else 0
  if after + hold > cost {
    fail bad("the hold ends after {after + hold} ticks, which is more than the cost of {cost}")
  }

  Task { name, cost, period, deadline, offset: fields.offset, hold, after, late: fields.late }
}

fn parse_periods(range: Str) -> Periods {
  (first, last) = range.cut_text("..")
  shortest = parse_ticks("period", first, least: 1)
  longest = parse_ticks("period", last else first, least: 1)
  if shortest > longest { fail bad("the range {range} is empty") }
  Periods { shortest, longest }
}

fn parse_ticks(label: Str, word: Str, least: Ticks) -> Ticks {
  if word.to_int() is some(ticks) and least <= ticks <= max_ticks { return ticks }
  fail bad("{label} must be a whole number from {least} to {max_ticks}, not '{word}'")
}

// A dot or an equals sign would make `SUBSYSTEM.TASK=PERCENT` ambiguous.
fn check_name(name: Str) {
  if not name.bytes.all(byte => byte.is_letter() or byte.is_digit() or byte is '_' | '-') {
    fail bad("a name may only have ASCII letters, digits, _ and -, not '{name}'")
  }
}
