# Reviews

## 2027-01-08, of d1e48e6

Two bugs, both in planning an EDF subsystem whose period is left to the command. No wrong answer or panic was seen.

### Bugs

**1. Forty ordinary tasks take five minutes to plan.** They have the example's tick and switch cost, periods of 0.1 to 1 second, and 80% of the processor.

    awk 'BEGIN { print "switch 20"; print "subsystem a edf"
      for (k = 0; k < 40; k++) { p = 100003 + 22501 * k
        printf "task t%d cost %d period %d\n", k, p / 50, p } }' | tmp/main plan -

- Right: a plan within seconds. With `edf period 1..100000`, it gives budget 52427, period 65536 and 80.06% in 0.1 s. With `edf period 200000`, it gives 80.02% in 0.2 s. Both are within a thousandth of the tasks' bare load, so either would be a right answer with no range.
- Seen: no output for 316 s, and then budget 147858, period 184830, 80.02%. README.md only warns of periods of ten million ticks, or of a nearly full processor. Fixing the period at 184830 also takes over a minute.
- It isn't one unlucky input. With `switch 20000`, 100 tasks, `p = 100000007 + 9000001 * k` and a cost of `p / 125`, it was stopped after eight minutes. Of 288 such subsystems, with 10 to 100 tasks and loads of 30% to 99.9%, 24 took over 8 s, with four running at once.

**2. It gives up on a system that it can accept.** The ticks are nanoseconds, the tasks' periods are 1 to 5 seconds, and the load is 99.9%.

    awk 'BEGIN { print "switch 20000"; print "subsystem a edf"
      for (k = 0; k < 40; k++) { p = 1000000007 + 100000001 * k
        printf "task t%d cost %.0f period %.0f\n", k, int(p * 999 / 40000), p } }' | tmp/main plan -

- Right: an accepted plan. With `edf period 1..100000000`, it gives budget 67041755, period 67108864 and 99.96% in 0.2 s. That budget is the least, and no period can save a thousandth of its share, so it meets every rule with no range too.
- Seen: exit code 4, no plan, and "can't decide whether 137301513494 ticks in every 137438953472 are enough". Nobody asked for that period, which is 28 times the longest task's. README.md allows for this with task periods of tens of billions of ticks, or a load within a millionth of the processor, and this has neither.

### Known gaps, for the owner to decide

Each is named in README.md or NOTES.md, and was tried.

- **Should a hold reject a system that's 13% full?** Take `switch 0`, an `rm` team with `cost 1000 period 10000`, and another with `cost 1000 period 100000 hold 200`. The first is given period 99, and the system is rejected for the hold. With `period 1000` for the first, it's accepted at 13.29%. The message doesn't suggest that.
- **Should the last thousandth reject a system?** Take `switch 0` and two `edf` teams, with costs of 412300000 and 587600000 in a period of 1000000000. They're rejected at 100.03%, but accepted if both say `period 50000`.
- **Should a lone CR be refused?** After a comment, it hides the next task: `task t cost 4 period 25 # c<CR>task u cost 9 period 25` is accepted with no warning, and with a budget for `t` alone.
- **Should one undecided team hide the others' answers?** Add a team that can never fit to bug 2's input. The command still exits with 4, and doesn't mention that team.
- **Should a default run have a limit?** With `switch 20`, a task of `cost 350 period 2000` beside a daily one (`period 86400000000`) runs for 97 s, with no word of how long it will be.
- A dropped job's hold runs past its deadline. That's already the open question in NOTES.md.

### Tried, and found right

- 20,000 small drawn systems, against a separate brute-force model: least budgets, the period's thousandth, percentages, worst supplies and verdicts. For the 5,791 that were accepted, the whole trace, both tables and the exit code matched a tick-by-tick simulation. They mixed all four policies, holds, offsets, `late drop` and overlapping overruns.
- 7,000 drawn systems with microsecond or nanosecond ticks, or numbers up to 10^12, for panics and time. Twelve were slow or undecided, which led to the bugs above. A thousand subsystems with holds run in a second.
- Odd options, CR LF, a no-break space, bytes that aren't UTF-8, a task named `late`, and a description that's empty, doubled, cut in mid-word, a folder, reached through a link, or the command's own output. A full or closed standard output exits with 3.
