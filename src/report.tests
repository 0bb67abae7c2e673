import random
import ./model { coprime_tenths, draw_tasks, task, with_holds }
import ./subsystem { Periods, Policy }

// The figure that's printed after `label`, in half ticks, so that "over" and "just under" count.
fn figure(text: Str, label: Str) -> Int {
  (_, some(rest)) = text.cut_text(label) else panic("the label is printed")
  ticks = rest.replace(",", "").words().filter_map(word => word.to_int())[0]
  if rest.starts_with("over") { return 2 * ticks + 1 }
  if rest.starts_with("just under") { 2 * ticks - 1 } else { 2 * ticks }
}

test "the printed demand is above the supply that fails, and within the budget's" (
  seed: u32,
  may_hold: Bool,
) {
  var rng = random.new(seed)

  // The last two kinds often fail only in the long run.
  var tasks = match rng.below(3) {
    0 => draw_tasks(edit rng)
    1 => coprime_tenths(1 + rng.below(10))
    else => draw_tasks(edit rng) + [task("slow", 1 + rng.below(1_000_000), 1_000_000)]
  }

  if may_hold { tasks = with_holds(edit rng, tasks) }
  period = 1 + rng.below(10)
  periods = Periods { shortest: period, longest: period }
  for policy in Policy.all {
    for switch_cost in 0..=1 {
      system = System { switch_cost, subsystems: [Subsystem.new("team", policy, tasks, periods)] }
      text = plan_text(system, Plan.new(system))
      demand = figure(text, "demand ")
      if text.contains("no budget is enough") {
        expect figure(text, "worst supply ") < demand
      } else {
        expect figure(text, ", or ") < demand <= figure(text, "worst supply ")
      }
    }
  }
}
