// The two-level kernel: the parent picks a subsystem, and that subsystem's scheduler picks a task.
import ./child { Activity, Child }
import ./parent { Parent, Slot, slot_adds_budgets }
import ./schedule { grant_limits_holds, grants_join, slot_continues }

part proofs/kernel

// There's a child for each of the parent's subsystems, in order.
pub type Kernel { pub readonly parent: Parent, pub readonly children: List<Child> }
  claim every child in @children { child.clock <= @parent.now }

pub fn Kernel.new(take parent: Parent, take children: List<Child>) -> Kernel {
  proved require every child in children { child.clock == 0 }
  claim identical(result.parent, parent), identical(result.children, children)

  Kernel { parent, children }
}

// Part of a slot. In a grant, `task` is the rank of the task that was picked, if any was ready.
pub data Span { slot: Slot, task: Size?, activity: Activity = :run }

// Whether each child has done just what its policy says, in just the ticks that it was granted
// since, and was granted every tick of its holds.
pub spec fn Kernel.has_run_from(self, before: Kernel) -> Bool {
  @children.size == before.children.size and every at, child in before.children {
    @children[at].schedule() == child.schedule().resumed(@parent.budgets(at), before.parent.now)
      and child.schedule().has_unbroken_holds(@parent.budgets(at), before.parent.now)
  }
}

// Whether the parent allows for each child's holds, and knows of any that has begun.
pub spec fn Kernel.is_in_step(self) -> Bool {
  @children.size == @parent.delays.size and every at, child in @children {
    child.schedule().delays_at_most(@parent.delays[at]) and child.held == @parent.held_by(at)
  }
}

// Runs up to the time `end`, and passes `observe` every span on the way.
pub fn Kernel.run<E>(edit self, end: Int, observe: fn(Span) fails E) {
  proved require @is_in_step()
  claim if succeeds {
    @parent.now == max(end, old @parent.now)
      and @parent.quotas() == (old @parent).quotas()
      and @parent.switch_cost == old @parent.switch_cost
      and @parent.delays == old @parent.delays
  }

  claim if succeeds and @parent.allows_no_delay() {
    identical(@parent, (old @parent).alone_until(end))
  }

  claim if succeeds { @has_run_from(old self) }

  while @parent.now < end {
    invariant @is_in_step() and @parent.delays == old @parent.delays
    invariant if @parent.allows_no_delay() {
      identical(@parent.alone_until(end), (old @parent).alone_until(end))
    }

    // The children have kept up with the slots so far.
    invariant @has_run_from(old self)

    spec before = self
    slot = @parent.next_slot(end)
    run_slot(edit @children, slot, observe)
    proof slot_extends_run(old self, before, self, slot)
    proof slot_limits_holds(before, self, slot)
    if slot.use is :grant(at) and @children[at].held > 0 and not @parent.is_held() {
      @parent.hold(at, @children[at].held)
    }
  }
}

fn run_slot<E>(edit children: [Child], slot: Slot, observe: fn(Span) fails E) {
  proved require slot.start < slot.end, every child in children { child.clock <= slot.start }
  proved require if slot.use is :grant(_) { slot.end - slot.start <= slot.budget }
  claim every child in children { child.clock <= slot.end }
  claim if succeeds { have_run_slot(old children, children, slot) }

  if slot.use is :grant(at) {
    run_grant(edit children[at], slot, observe)
  } else {
    observe(Span { slot, task: none })
  }
}

fn run_grant<E>(edit child: Child, slot: Slot, observe: fn(Span) fails E) {
  proved require child.clock <= slot.start < slot.end <= slot.start + slot.budget
  claim child.clock <= slot.end
  claim if succeeds {
    child.schedule() == (old child).schedule().after_grant(slot.start, slot.end, slot.budget)
  }

  var start = slot.start
  while start < slot.end {
    budget = slot.budget - (start - slot.start)
    burst = child.run(start, slot.end, budget)
    proof grants_join((old child).schedule(), slot.start, start, burst.end, slot.budget)
    part = Slot { start, end: burst.end, use: slot.use, budget }
    observe(Span { slot: part, task: burst.task, activity: burst.activity })
    start = burst.end
  }
}

// Where no hold can delay anyone, whatever the other subsystems' jobs cost, and whatever state
// they're in, a run leaves the parent and this subsystem the same, with the same record of
// deadlines. Only the prover uses this.
pub fn others_make_no_difference(
  take one: Kernel,
  take other: Kernel,
  at: Size,
  end: Int,
) -> ProofOnly<Bool> {
  proved require agree_on(one, other, at), one.parent.allows_no_delay()
  proved require one.is_in_step(), other.is_in_step()
  claim result

  one.run(end, ignore)
  other.run(end, ignore)
  proof_only(agree_on(one, other, at))
}

spec fn agree_on(one: Kernel, other: Kernel, at: Size) -> Bool {
  at < one.children.size
    and at < other.children.size
    and identical(one.parent, other.parent)
    and one.children[at].schedule() == other.children[at].schedule()
}

fn ignore(_span: Span) {}
