# Reviews

## 2027-01-08, of d1e48e6

Two bugs, both in planning an EDF subsystem whose period is left to the command. No wrong answer or panic was seen.

### Bugs

**1. Forty ordinary tasks take five minutes to plan.** They have the example's tick and switch cost, periods of 0.1 to 1 second, and 80% of the processor.

    awk 'BEGIN { print "switch 20"; print "subsystem a edf"
      for (k = 0; k < 40; k++) { p = 100003 + 22501 * k
        printf "task t%d cost %d period %d\n", k, p / 50, p } }' | tmp/main plan -

- Right: a plan within seconds. With `edf period 1..100000`, it gives budget 52427, period 65536 and 80.06% in 0.1 s. With `edf period 200000`, it gives 80.02% in 0.2 s. Both are within a thousandth of the tasks' bare load, so either would be a right answer with no range.
- Seen: no output for 316 s, and then budget 147858, period 184830, 80.02%. README.md only warns of periods of ten million ticks, or of a nearly full processor. Fixing the period at 184830 also takes over a minute.
- It isn't one unlucky input. With `switch 20000`, 100 tasks, `p = 100000007 + 9000001 * k` and a cost of `p / 125`, it was stopped after eight minutes. Of 288 such subsystems, with 10 to 100 tasks and loads of 30% to 99.9%, 24 took over 8 s, with four running at once.

**2. It gives up on a system that it can accept.** The ticks are nanoseconds, the tasks' periods are 1 to 5 seconds, and the load is 99.9%.

    awk 'BEGIN { print "switch 20000"; print "subsystem a edf"
      for (k = 0; k < 40; k++) { p = 1000000007 + 100000001 * k
        printf "task t%d cost %.0f period %.0f\n", k, int(p * 999 / 40000), p } }' | tmp/main plan -

- Right: an accepted plan. With `edf period 1..100000000`, it gives budget 67041755, period 67108864 and 99.96% in 0.2 s. That budget is the least, and no period can save a thousandth of its share, so it meets every rule with no range too.
- Seen: exit code 4, no plan, and "can't decide whether 137301513494 ticks in every 137438953472 are enough". Nobody asked for that period, which is 28 times the longest task's. README.md allows for this with task periods of tens of billions of ticks, or a load within a millionth of the processor, and this has neither.

### Known gaps, for the owner to decide

Each is named in README.md or NOTES.md, and was tried.

- **Should a hold reject a system that's 13% full?** Take `switch 0`, an `rm` team with `cost 1000 period 10000`, and another with `cost 1000 period 100000 hold 200`. The first is given period 99, and the system is rejected for the hold. With `period 1000` for the first, it's accepted at 13.29%. The message doesn't suggest that.
- **Should the last thousandth reject a system?** Take `switch 0` and two `edf` teams, with costs of 412300000 and 587600000 in a period of 1000000000. They're rejected at 100.03%, but accepted if both say `period 50000`.
- **Should a lone CR be refused?** After a comment, it hides the next task: `task t cost 4 period 25 # c<CR>task u cost 9 period 25` is accepted with no warning, and with a budget for `t` alone.
- **Should one undecided team hide the others' answers?** Add a team that can never fit to bug 2's input. The command still exits with 4, and doesn't mention that team.
- **Should a default run have a limit?** With `switch 20`, a task of `cost 350 period 2000` beside a daily one (`period 86400000000`) runs for 97 s, with no word of how long it will be.
- A dropped job's hold runs past its deadline. That's already the open question in NOTES.md.

### Tried, and found right

- 20,000 small drawn systems, against a separate brute-force model: least budgets, the period's thousandth, percentages, worst supplies and verdicts. For the 5,791 that were accepted, the whole trace, both tables and the exit code matched a tick-by-tick simulation. They mixed all four policies, holds, offsets, `late drop` and overlapping overruns.
- 7,000 drawn systems with microsecond or nanosecond ticks, or numbers up to 10^12, for panics and time. Twelve were slow or undecided, which led to the bugs above. A thousand subsystems with holds run in a second.
- Odd options, CR LF, a no-break space, bytes that aren't UTF-8, a task named `late`, and a description that's empty, doubled, cut in mid-word, a folder, reached through a link, or the command's own output. A full or closed standard output exits with 3.

## 2027-01-08, a second review, of d3b7ee2

One new bug, in planning an EDF subsystem at a short, fixed period. No wrong answer or panic was seen. The code hasn't changed since the review above, so its two bugs are still open.

### Bug

**3. One tiny daily task takes planning from an instant to over two minutes.** The ticks are microseconds. Thirty tasks have periods of 20 to 49 ms, and each costs 2% of its period. One more takes 10 ticks a day, and the budget's period is 1 ms.

    awk 'BEGIN { print "switch 20"; print "subsystem a edf period 1000"
      for (ms = 20; ms < 50; ms++) print "task t" ms, "cost", 20 * ms, "period", 1000 * ms
      print "task log cost 10 period 86400000000" }' | tmp/main plan -

- Right: budget 601, within seconds. Without the `log` task, it gives that budget in under 0.1 s. With the task, `period 999`, `period 1001` and no period at all are just as quick.
- Seen: no output for 133 s in one run and 178 s in another, with other runs beside them, and then budget 601. README.md only warns of periods of ten million ticks, or of a nearly full processor, and this has a period of 1000 and a load of 60%. Unlike bug 1, it's at a period that the user chose, and a shorter one isn't a sure way out.
- A refusal is as slow. With `period 100`, "no budget is enough" takes 151 s, or under 0.1 s without the `log` task.
- The lighter the daily task, the longer it takes: 0.7 s at a cost of 100000, and 18 s at 100. Sixty tasks of 1% each, with periods of 20 to 79 ms, take 55 s at a cost of 100.
- Of 600 drawn subsystems with whole milliseconds and whole percentages, 14 were stopped after 10 s. All had EDF, a fixed period of 500 to 2000, 16 to 40 tasks, and a daily task of 100 ticks, which was the lightest drawn.

### Known gaps, for the owner to decide

- **Should `late drop` protect a task's teammates?** README.md offers it so that a job "doesn't drag the team's other tasks down", but its proved rules promise nothing to a team that overruns. It does work for the ticket's `map`. But mark `attitude` in the example, and run with `--overrun instruments.attitude=200`: `airspeed` still misses 9 deadlines, and `map` all 10.
- **Does "my jobs" in the ticket's third rule mean a team's, or a task's?** NOTES.md takes it as a team's, and doesn't list that as a question. Mark all three of the instruments' tasks, and run with `--overrun instruments.airspeed=200`. Every job of `airspeed` is on time, and all 10 of `map` are dropped, though `map` kept to its cost.
- The lone CR above has company. In a comment, a form feed, a vertical tab, NUL, U+0085 or U+2028 doesn't end the line either, so a task after it is silently left out.

### Harmless

- NOTES.md says that EDF reports the hyperperiod if nothing fails within 4096 periods, but it can still name the shortest interval a little past that. With `switch 0`, tasks of `cost 1 period 3 deadline 2` and `cost 11000 period 15000` are told of interval 15000, which is 5000 of the shortest period.
- If files are joined and a later one starts with a byte order mark, the line is refused with what looks like "expected switch, subsystem or task, not 'subsystem'".

### Tried, and found right

- 6,000 drawn systems with numbers up to 10^12, which the review above only tried for panics and time. The printed supplies, percentages, set-aside ticks, hyperperiods and average demands matched exact arithmetic. For the 3,062 that were accepted, the whole trace, both tables, the total of misses and the exit code matched a separate event-driven model, with holds, offsets, drops and overruns. One exited with 4, at a period of five billion, as README.md warns.
- 30,000 single subsystems, with round, harmonic, frame-rate and widely spread periods, tight deadlines and holds. One took 12 s and one exited with 4, both like the bugs above. So was one EDF subsystem of 10,000 tasks, which was stopped after 200 s, but takes 5 s with `period 1..50000`.
- 3,000 fixed-priority subsystems of 60 to 500 tasks, of which the slowest took 15 s. The large test's 10,000 holds are planned in 14 s without its narrow ranges. Ten thousand subsystems are planned in 0.4 s and run in 33 s.
- A writer and a reader that each stall for two minutes, non-blocking pipes, a closed standard input, a limit on the output's size, three signals during a run, and a single core. An hour's trace takes 2 MB of memory.
- Names that look like options or differ only in case, a file name that isn't UTF-8, UTF-16 text, and a terminal escape in a name, which is shown escaped.
