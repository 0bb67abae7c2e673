// Puts the results into words.
import big { Integer }
import unicode
import ./description { System }
import ./kernel { Span }
import ./parent
import ./plan { Plan, Sizing, Undecided, Verdict }
import ./subsystem { Subsystem }
import ./supply { Quota, Ticks }
import ./trial { Outcome }
import ./workload { Bottleneck, Workload }

pub fn plan_text(system: System, plan: Plan) -> Text {
  var text = ""
  for at, sizing in plan.sizings {
    text.add(sizing_text(system.subsystems[at], sizing, system.switch_cost))
  }

  "{text}{verdict_text(system, plan.verdict)}\n"
}

fn sizing_text(subsystem: Subsystem, sizing: Sizing, switch_cost: Ticks) -> Text {
  title = "{subsystem.name} ({subsystem.policy.name})"
  switching = parent.switching(switch_cost)
  match sizing {
    :fits(least, bottleneck) => {
      share = percent(Integer.from_int(least.budget + switching), Integer.from_int(least.period))
      one_less = Quota { ..least, budget: least.budget - 1 }
      "{title}: budget {least.budget}, period {least.period}, {share} with switching\n"
        + "  set by {demand_text(subsystem.workload, bottleneck, least.period)}\n"
        + "  worst supply {supply_text(subsystem, least, bottleneck)}, "
        + "or {supply_text(subsystem, one_less, bottleneck)} with one tick less\n"
        + "{holds_line(subsystem, bottleneck)}\n"
    }

    :cannot_fit(most, bottleneck) => "{title}: no budget is enough\n"
      + "  fails at {demand_text(subsystem.workload, bottleneck, most.period)}\n"
      + "  worst supply {supply_text(subsystem, most, bottleneck)}, "
      + "with all that switching leaves of period {most.period}\n"
      + "{holds_line(subsystem, bottleneck)}\n"
  }
}

fn holds_line(subsystem: Subsystem, bottleneck: Bottleneck) -> Text {
  if not subsystem.has_hold() { return "" }
  "  holds: {subsystem.set_aside()} of each budget set aside, "
    + "{bottleneck.blocking} of the demand is blocking\n"
}

fn demand_text(workload: Workload, bottleneck: Bottleneck, period: Int) -> Text {
  match bottleneck.interval {
    :ticks(length, demand) => "task {bottleneck.task}, interval {length}, demand {demand}"
    :hyperperiod =>
      "task {bottleneck.task}, interval {abridged(workload.hyperperiod)} (the hyperperiod), "
        + "demand {average_text(workload, period)} a period"
  }
}

fn average_text(workload: Workload, period: Int) -> Text {
  average = workload.average_in(period)

  // Rounding down mustn't hide an overload of under a tick a period.
  if average.to_int() == period and not workload.fits_processor() { return "over {average}" }
  "at least {average}"
}

fn supply_text(subsystem: Subsystem, quota: Quota, bottleneck: Bottleneck) -> Text {
  supply = subsystem.supply_from(quota)
  match bottleneck.interval {
    :ticks(length, _) => "{supply.least_in(length)}"
    :hyperperiod if supply.gap() == 0 => "{supply.budget} a period"
    :hyperperiod => "just under {supply.budget} a period"
  }
}

fn verdict_text(system: System, verdict: Verdict) -> Text {
  match verdict {
    :accepted(load, _) => "accepted: {load_text(load)}"
    :overloaded(load) => "rejected: {load_text(load)}"
    :held_up(found) => "rejected: a hold in {system.subsystems[found.subsystem].name} delays other "
      + "budgets, interval {found.interval}, demand {found.demand}"
    :some_cannot_fit => "rejected: not every subsystem has a budget"
  }
}

fn load_text(load: Workload) -> Text {
  "budgets and switching take {percent(load.work, load.hyperperiod)} of the processor"
}

// This rounds up, so that an overload never shows as 100.00%.
fn percent(part: Integer, whole: Integer) -> Text {
  hundredths = part.mul_int(10_000).div_rounded(whole, :ceiling)?.to_int()
    else panic("each subsystem takes at most the whole of a period")
  "{hundredths / 100}.{(hundredths % 100).zero_pad(2)}%"
}

// A hyperperiod can have thousands of digits.
fn abridged(number: Integer) -> Text {
  digits = number.decimal()
  if digits.size <= 20 { digits } else { "about {digits[..1]}.{digits[1..3]}e{digits.size - 1}" }
}

pub fn undecided_text(undecided: Undecided) -> Text {
  (question, advice) = match undecided.question() {
    :budget(ticks, period) => ("{ticks} ticks in every {period} are enough", "a shorter period")
    :whole_processor => ("the whole processor is enough", "lighter tasks or rounder task periods")
  }

  "{undecided.subsystem.name}: can't decide whether {question}, "
    + "as that would mean testing intervals of over 2^60 ticks; try {advice}"
}

pub fn outcome_text(system: System, outcome: Outcome) -> Text {
  var usage: List<List<Text>> = [["subsystem", "budget", "most used in a period", "used in all"]]
  var jobs: List<List<Text>> = [["task", "deadline", "worst response", "finished", "missed"]]
  for at, subsystem in system.subsystems {
    meter = outcome.meters[at]
    usage.push([
      subsystem.name,
      "{meter.quota.budget}",
      "{meter.most_in_a_period}",
      "{meter.total}",
    ])
    for rank, record in outcome.records[at] {
      deadline = subsystem.workload.tasks[rank].deadline
      response = if record.finished == 0 { "-" } else { "{record.worst_response}" }
      jobs.push([
        task_name(subsystem, rank),
        "{deadline}",
        response,
        "{record.finished}",
        "{record.missed}",
      ])
    }
  }

  "{table_text(usage)}\n{table_text(jobs)}\nran {outcome.ticks.with_noun("tick", "ticks")}: "
    + "{outcome.missed().with_noun("deadline", "deadlines")} missed\n"
}

pub fn span_line(system: System, span: Span) -> Text {
  teams = system.subsystems
  activity = match span.slot.use {
    :idle => "idle"
    :enter(at) => "enter {teams[at].name}"
    :grant(at) if span.task is some(rank) => "{span.activity.name} {task_name(teams[at], rank)}"
    :grant(at) => "unused {teams[at].name}"
    :leave(at) => "leave {teams[at].name}"
  }

  "{span.slot.start}..{span.slot.end} {activity}\n"
}

fn task_name(subsystem: Subsystem, rank: Size) -> Text {
  "{subsystem.name}.{subsystem.workload.tasks[rank].name}"
}

fn table_text(rows: [List<Text>]) -> Text {
  unicode.format_table(rows, [:left, :right, :right, :right, :right])
}
