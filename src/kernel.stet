// The two-level kernel: the parent picks a subsystem, and that subsystem's scheduler picks a task.
import ./child { Child }
import ./parent { Parent, Slot }
import ./schedule { grants_join }

// There's a child for each of the parent's subsystems, in order.
pub type Kernel { pub readonly parent: Parent, pub readonly children: List<Child> }
  claim every child in @children { child.clock <= @parent.now }

pub fn Kernel.new(take parent: Parent, take children: List<Child>) -> Kernel {
  proved require every child in children { child.clock == 0 }

  Kernel { parent, children }
}

// Part of a slot. In a grant, `task` is the rank of the task that ran, if any was ready.
pub data Span { slot: Slot, task: Size? }

// Runs up to the time `end`, and passes `observe` every span on the way.
pub fn Kernel.run<E>(edit self, end: Int, observe: fn(Span) fails E) {
  while @parent.now < end { @run_slot(end, observe) }
}

fn Kernel.run_slot<E>(edit self, limit: Int, observe: fn(Span) fails E) {
  slot = @parent.next_slot(limit)
  if slot.use is :grant(at) {
    run_grant(edit @children[at], slot, observe)
  } else {
    observe(Span { slot, task: none })
  }
}

fn run_grant<E>(edit child: Child, slot: Slot, observe: fn(Span) fails E) {
  proved require child.clock <= slot.start < slot.end
  claim child.clock <= slot.end
  claim if succeeds {
    child.schedule() == (old child).schedule().after_grant(slot.start, slot.end)
  }

  var start = slot.start
  while start < slot.end {
    invariant child.clock <= start and slot.start <= start <= slot.end
    invariant child.schedule() == (old child).schedule().after_grant(slot.start, start)

    burst = child.run(start, slot.end)
    proof grants_join((old child).schedule(), slot.start, start, burst.end)
    observe(Span { slot: Slot { start, end: burst.end, use: slot.use }, task: burst.task })
    start = burst.end
  }
}

// Whatever the other subsystems' jobs cost, and whatever state they're in, a run leaves the parent
// and this subsystem the same, with the same record of deadlines. Only the prover uses this.
pub fn others_make_no_difference(
  take one: Kernel,
  take other: Kernel,
  at: Size,
  end: Int,
) -> ProofOnly<Bool> {
  proved require agree_on(one, other, at)
  claim result

  while one.parent.now < end {
    one.run_slot(end, ignore)
    other.run_slot(end, ignore)
  }

  proof_only(agree_on(one, other, at))
}

spec fn agree_on(one: Kernel, other: Kernel, at: Size) -> Bool {
  at < one.children.size
    and at < other.children.size
    and identical(one.parent, other.parent)
    and one.children[at].schedule() == other.children[at].schedule()
}

fn ignore(_span: Span) {}
