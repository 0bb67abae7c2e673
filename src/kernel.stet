// The two-level kernel: the parent picks a subsystem, and that subsystem's scheduler picks a task.
import ./child { Child }
import ./parent { Parent, Slot }

// There's a child for each of the parent's subsystems, in order.
pub data Kernel { parent: Parent, children: List<Child> }

// Part of a slot. In a grant, `task` is the rank of the task that ran, if any was ready.
pub data Span { slot: Slot, task: Size? }

// Runs up to the time `end`, and passes `observe` every span on the way.
pub fn Kernel.run<E>(edit self, end: Int, observe: fn(Span) fails E) {
  while @parent.now < end { @run_slot(end, observe) }
}

fn Kernel.run_slot<E>(edit self, limit: Int, observe: fn(Span) fails E) {
  slot = @parent.next_slot(limit)
  if slot.use is :grant(at) {
    run_grant(edit @children[at], slot, observe)
  } else {
    observe(Span { slot, task: none })
  }
}

fn run_grant<E>(edit child: Child, slot: Slot, observe: fn(Span) fails E) {
  var start = slot.start
  while start < slot.end {
    burst = child.run(start, slot.end)
    observe(Span { slot: Slot { start, end: burst.end, use: slot.use }, task: burst.task })
    start = burst.end
  }
}
