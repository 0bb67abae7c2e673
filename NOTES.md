# Notes

## Open questions
None.

## Rules that must always hold
1. My budget is enough: at the chosen period, it passes the supply test, with holds too.
2. My budget isn't padded: one tick less fails that test, at the task and interval that I'm told.
3. In an accepted system, another team's hold or overrun never makes me miss a deadline.
4. No subsystem receives more than its budget in any of its periods.
5. In an accepted system, I receive my whole budget in each of my periods, whatever other teams hold or overrun, and switching never eats into it.
6. In an accepted system, if my jobs keep to their costs, I miss no deadline.
7. I'm refused a budget only if no period that I allow has room for one. If every team has one, the system is rejected only if they don't fit together, or a hold would delay other budgets too long.
8. Once my hold begins, nothing else has the processor until it ends, and it lasts just as long as I declared. An overrun never moves, lengthens or repeats it, and dropping its job never cuts it short.
9. In a system with no hold, no team's jobs affect when another is granted the processor.
10. Only a job of a task marked `late drop` is ever dropped, and never before its deadline.
11. Every job that's due in a run is counted exactly once, as on time or as missed, so dropping never hides a miss.
12. If my team's jobs keep to their costs, none of them is dropped.
13. No line break inside a comment ever silently hides what follows it.
14. No period that I allow would save over a thousandth of my share.
15. The same description always gives the same plan, however fast or busy the machine is.

## Other rules
- The `switch` line is required, even if it's 0. Names have ASCII letters, digits, `_` and `-`. Outside a comment, a lone CR or a form feed is just a space.
- A subsystem pays for two switches in each of its periods, on top of its budget: one to enter it, and one to return to whatever it interrupted. Switching between the tasks of one subsystem belongs in the tasks' costs. The supply test lets a budget fall anywhere in its period.
- The period is the one at which the whole budget and its two switches take the least of the processor, to within a thousandth of that share. It's chosen without looking at other teams or their holds, even if a hold or that last thousandth then rejects the system. Under EDF, that thousandth is spent on a period whose least budget is quick to find: a short one if that will do, or else a long one at which a deadline sets the budget.
- The parent runs the earliest deadline first.
- The command exits with 4 sooner than give a budget that may not be the least. The budget that it then names is a whole one, with what's set aside. One undecided team means that no plan is printed for any.
- The supply test ignores offsets, and assumes that all tasks are released together. Only a run uses them.
- A budget runs down even if its subsystem has nothing to do, and no other subsystem gets the time.
- A more urgent subsystem can interrupt a switch, which then resumes where it stopped.
- A job that's waiting to hold can be interrupted like any other, but no less urgent job runs in its place. A run can end in the middle of a hold.
- Ties between subsystems, or between tasks, go to the one that's listed first.
- Under `late finish`, a late job runs on, and its task's later jobs wait behind it. Finishing exactly at the deadline is on time. A job that's due but unfinished when the run ends counts as missed. A task's worst response only counts the jobs that finished.
- A `late drop` job that's waiting to hold is dropped at its deadline like any other, and never holds. A hold may begin at any tick before the deadline, and then runs to its end. Its job counts as dropped, even if the hold was the last of its work.
- An overrun's cost is rounded up to a whole tick. If several `--overrun` options cover a task, the last wins.
- Under fixed priorities, the task that's reported is the highest that fails with one tick less, with an interval that the budget covers and one tick less doesn't.
- Under EDF, it's the shortest interval that fails, and the heaviest task that's due at its end. If the supply falls behind the average load, yet nothing fails within a million of the shortest task's periods, or 4096 of the longest's, it's the hyperperiod and the heaviest task. For tasks that overload a whole processor, that's 4096 of the shortest. The million is exact, but an interval up to twice as long as the 4096 may still be named.
- A subsystem that can't fit is told where it fails at its longest allowed period, with all that two switches leave of it.
- A hold of one tick delays nobody. It's still traced as a hold, and gives its subsystem the plan's fourth line. No demand over the hyperperiod is blocking.
