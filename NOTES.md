# Notes

## Open questions
- **What does switching cost?** The spec doesn't say when it's paid. Here a subsystem pays for two switches in each of its periods, on top of its budget: one to enter it, and one to return to whatever it interrupted. Switching between the tasks of one subsystem belongs in the tasks' costs.
- **Which period is the right one?** The one at which the budget and its two switches take the least of the processor, to within a thousandth of that share.
- **What's the parent's policy?** Earliest deadline first. It can use the whole processor, and lets each team's budget be chosen without looking at the other teams.

## Rules that must always hold
1. My budget is enough: at the chosen period, it passes the supply test.
2. My budget isn't padded: one tick less fails that test, at the task and interval that I'm told.
3. In an accepted system, another team's overrun never makes me miss a deadline.
4. No subsystem receives more than its budget in any of its periods.
5. In an accepted system, I receive my whole budget in each of my periods, and switching never eats into it.
