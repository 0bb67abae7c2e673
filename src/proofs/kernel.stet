part of kernel

spec fn have_run_slot(before: [Child], after: [Child], slot: Slot) -> Bool {
  after.size == before.size and every at, child in before {
    after[at].schedule()
      == if slot.use is :grant(holder) and holder == at {
        child.schedule().after_grant(slot.start, slot.end, slot.budget)
      } else {
        child.schedule()
      }
  }
}

proof fn slot_extends_run(first: Kernel, before: Kernel, after: Kernel, slot: Slot) {
  require before.has_run_from(first), first.parent.now <= before.parent.now
  require after.parent.follows(before.parent, slot),
    have_run_slot(before.children, after.children, slot)
  require before.is_in_step()
  require every at, child in before.children {
    child.held == 0 or (slot.use is :grant(holder) and holder == at)
  }

  claim after.has_run_from(first)

  prove every at, child in first.children {
    after.children[at].schedule()
        == child.schedule().resumed(after.parent.budgets(at), first.parent.now)
      and child.schedule().has_unbroken_holds(after.parent.budgets(at), first.parent.now)
  } by {
    slot_adds_budgets(before.parent, after.parent, slot, at)
    is_granted = slot.use is :grant(holder) and holder == at
    slot_continues(
      child.schedule(),
      first.parent.now,
      before.parent.budgets(at),
      after.parent.budgets(at),
      if is_granted { slot.budget } else { 0 },
    )
  }
}

proof fn slot_limits_holds(before: Kernel, after: Kernel, slot: Slot) {
  spec ticks = slot.end - slot.start

  require before.is_in_step(), have_run_slot(before.children, after.children, slot), ticks > 0
  require if slot.use is :grant(at) {
    ticks <= slot.budget and before.parent.held_by(at) <= slot.budget
  }

  claim every at, child in after.children {
    child.schedule().delays_at_most(before.parent.delays[at])
      and if slot.use is :grant(holder) and holder == at {
        child.held <= slot.budget - ticks
          and (ticks > before.children[at].held or child.held == before.children[at].held - ticks)
      } else {
        child.held == before.children[at].held
      }
  } by {
    if slot.use is :grant(holder) and holder == at {
      grant_limits_holds(
        before.children[at].schedule(),
        slot.start,
        slot.end,
        slot.budget,
        before.parent.delays[at],
      )
    }
  }
}
