# Notes

## Open questions
None.

## Rules that must always hold
1. My budget is the least that's enough. At the chosen period it passes the supply test, with holds too, and one tick less fails at the task and interval that I'm told.
2. No period that I allow would save over a thousandth of my share.
3. I'm refused a budget only if no period that I allow has room for one. If every team has one, the system is rejected only if they don't fit together, or a hold would delay other budgets too long.
4. The same description always gives the same plan, however fast or busy the machine is.
5. No subsystem receives more than its budget in any of its periods. In an accepted system it receives all of it, whatever other teams hold or overrun, and switching never eats into it.
6. In an accepted system, if my team's jobs keep to their costs, none of them misses a deadline or is dropped, whatever other teams hold or overrun.
7. In a system with no hold, no team's jobs affect when another is granted the processor.
8. Once my hold begins, nothing else has the processor until it ends, and it lasts just as long as I declared. An overrun never moves, lengthens or repeats it, and dropping its job never cuts it short.
9. Only a job of a task marked `late drop` is ever dropped, and never before its deadline.
10. Every job that's due in a run is counted exactly once, as on time or as missed, so dropping never hides a miss.
11. No line break inside a comment ever silently hides what follows it.

## Other rules
- The `switch` line is required, even if it's 0. Names have ASCII letters, digits, `_` and `-`.
- One of a period's two switches enters the subsystem, and the other returns to whatever it interrupted. Switching between the tasks of one subsystem belongs in the tasks' costs.
- The supply test ignores offsets, and assumes that all tasks are released together. Only a run uses them.
- Under EDF, the period that's quick to test is a short one if that will do, or else a long one at which a deadline sets the budget.
- The command exits with 4 sooner than give a budget that may not be the least. The budget that it then names is a whole one, with what's set aside.
- A hold of one tick is still traced as a hold, and gives its subsystem the plan's fourth line. No demand over the hyperperiod is blocking.
- The parent runs the earliest deadline first, and a tie goes to the subsystem that's listed first.
- A budget runs down even if its subsystem has nothing to do, and no other subsystem gets the time.
- A more urgent subsystem can interrupt a switch, which then resumes where it stopped.
- A job that's waiting to hold can be interrupted or dropped like any other. A hold may begin at any tick before the deadline, and a run can end in the middle of one.
- Under `late finish`, a task's later jobs wait behind its late one. A job that's due but unfinished when the run ends counts as missed, and a task's worst response only counts the jobs that finished.
- An overrun's cost is rounded up to a whole tick. If several `--overrun` options cover a task, the last wins.
