# budgets

Finds the smallest periodic budget that each subsystem needs for its own tasks, and then runs the subsystems' different schedulers beneath one parent, in simulated time.

    stet build -o tmp/budgets
    tmp/budgets plan examples/simulator.txt
    tmp/budgets run examples/simulator.txt --overrun motion=300
    tmp/budgets run examples/simulator.txt --ticks 5000 --trace

## Describing a system

    switch 20                            # what one switch between subsystems costs

    subsystem motion rm                  # its budget's period is chosen for it
      task actuators  cost 350  period 2000
      task buffet     cost 1200 period 25000  offset 500

    subsystem sound dm period 1000..4000 # or chosen from a range, or fixed by one number
      task warnings   cost 300  period 50000  deadline 4000

Times are whole ticks, up to 10^12. A deadline is at most the task's period, which is its default. The policies are all preemptive: `edf` (earliest deadline first), `rm` (shortest period first), `dm` (shortest deadline first) and `fp` (first listed first). A file named `-` is standard input.

Lines end, and are counted, at LF or CR LF. A comment is bad input if it has another character that an editor may show as a new line: a lone CR, a vertical tab, a form feed, U+0085, U+2028 or U+2029. One byte order mark is ignored at the start of any line, so teams' files can be joined.

A task can hold the processor, for a transfer that mustn't be interrupted:

      task buffet     cost 1200 period 25000  hold 40 after 300

Each of its jobs does 300 ticks of work (`after` is 0 by default), and then 40 that nothing may interrupt, not even another subsystem. Both are part of its cost. The hold begins only if it fits in what's left of this period's budget. Otherwise the job waits, and while it's the one picked, the budget runs down and no task runs.

A task can abandon a job that has gone stale, so that it doesn't drag the team's other tasks down:

      task map        cost 9000 period 100000 late drop

With `late finish`, which is the default, a late job runs on. With `late drop`, a job that's still unfinished at its deadline is dropped, whatever made it late, and the task's next job starts afresh at its usual time. Finishing exactly at the deadline is on time. A hold that has begun still runs to its end, though its job counts as dropped. The plan doesn't depend on `late`.

## Reading the plan

    motion (rm): budget 407, period 1201, 37.22% with switching
      set by task buffet, interval 20000, demand 6500
      worst supply 6502, or 6485 with one tick less

Motion gets 407 ticks in every 1201. Over 20000 ticks, `buffet` and the tasks ahead of it can ask for 6500. However badly the budgets fall, they supply 6502, but budgets of 406 might not.

A subsystem with a hold gets a fourth line:

      holds: 4 of each budget set aside, 2 of the demand is blocking

A task's *delay* is its hold less one. Waiting can waste the end of any budget, so the worst supply is that of the budget less the subsystem's longest delay. The demand includes *blocking*, which is the longest delay of a task that's ranked lower, or under EDF, of one whose deadline is longer than the interval, if anything is due in it.

Each period also costs two switches. The system is accepted if budgets and switches together fit in the processor, and no hold delays them too long:

    rejected: a hold in motion delays other budgets, interval 10, demand 11

That's the shortest interval that's too short for the budgets and switches of the whole periods in it, plus the longest delay of a subsystem with a longer period. Each team's period is chosen without looking at other teams, and can be very short if switching is cheap. A `period` range that starts higher leaves more time for others' holds.

## Running it

`run` prints the plan, runs an accepted system, and reports what each subsystem used and how each task fared.

| Option | |
|-|-|
| `--ticks N` | How long to run. The default is ten jobs of the slowest task. |
| `--overrun motion=300` | Motion's jobs take 300% of their cost. `motion.buffet=300` picks one task, and with no percentage the jobs never finish. It can be repeated. |
| `--trace` | Lists what the processor does at each moment: `enter`, `leave`, `run`, `hold`, `wait`, `unused` or `idle`. |

Held ticks count as used, and waiting ones don't. An overrun never moves, lengthens or repeats a hold. A dropped job counts as missed, once, and not as finished or toward the worst response. The ticks that it ran count as used.

It exits with 0 if all is well, 1 for a rejected system, 2 for bad input, 3 for lost output, 4 if the test can't be decided, and 5 if a deadline was missed in the run.

## What's proved

These hold for systems of any size, whenever the program gives an answer. It isn't proved that it gives one: planning can take minutes or longer, or give up with exit code 4. The proofs start once the description has been read, and stop before the results are printed.

The *supply test* asks whether a budget covers the tasks' demand in time, however badly it falls in its periods. It sets the subsystem's longest delay aside, and counts blocking as demand.

**The plan**

- A subsystem is tested and run with exactly the tasks that were read, in its policy's order, with ties as listed.
- Its budget passes the supply test at its period, and every smaller one fails. The test is defined over every interval, though the code only looks at a few.
- One tick less fails at the task and interval that are reported, and the reported demand and blocking are that interval's.
  - Under fixed priorities, that's the highest task that fails, and an interval within its deadline that the budget does cover.
  - Under EDF, it's the shortest interval that fails and the heaviest task due at its end, or else a failing hyperperiod and the heaviest task of all. The *heaviest* task takes the largest share of the processor, and a *hyperperiod* is a common multiple of the tasks' periods.
  - The hyperperiod is only named in two cases. In one, the tasks overload a whole processor, and nothing fails within 4096 of the shortest task's periods. In the other, they'd fit a processor but the supply falls behind their average load, and nothing fails within a million of the shortest task's periods, or within 4096 of the longest's. Such a supply is never told of another interval that's past that million.
- The period is one that's allowed, and has room for the budget and two switches. No other allowed period would cut the subsystem's share by more than a thousandth of it.
- A subsystem is refused a budget only if no allowed period has room for one. Even all that switching leaves of its longest period then fails, at the task and interval that are reported. That's decided without searching for its budget, though the refusal is only shown once every other subsystem has its answer.
- If every subsystem has a budget, the system is accepted exactly if those budgets and their switches fit in the processor, and no hold delays them too long. That's only for the chosen periods. A rejected system may fit at others, which save that last thousandth or leave time for a hold.
- A system is rejected for a hold only if its budgets fit. The rejection names the shortest interval that's too short, its demand, and the first subsystem whose hold causes the longest delay there.

**The run**

- The parent has exactly the planned budgets. Whatever is held or overrun, it never grants a subsystem more than its budget in any of its periods, and has granted all of it by the end of each. So every interval gets at least the worst supply that the test counts on.
- At least one whole switch comes before the first grant, and between grants to different subsystems. Switching never comes out of a budget.
- A subsystem's jobs advance only in the ticks that it's granted, and each of those goes to the job that's holding, or else to the ready job that its policy picks. If that job must wait to hold, none runs. The subsystem's finished jobs, misses and worst responses are those of the tick-by-tick definition in src/schedule.stet.
- A hold begins just where it was declared in the job, whatever the job really costs, and only if it fits in what's left of the budget. Its job then has every tick for the declared length, with no other task, subsystem or switch among them, even if it's dropped meanwhile.
- Only a job of a `late drop` task is ever dropped, and never before its deadline. Such a job never runs past its deadline, except to end a hold that has begun. A dropped job never counts as finished, or toward the worst response.
- Every job that's due in a run is counted exactly once, as on time or as missed. A dropped job is missed.
- In a system with no hold of over one tick, nothing that other subsystems' jobs do changes when a subsystem is granted the processor, or its finished jobs, misses and worst responses.
- `--overrun` changes the cost of only the tasks that it names, and never lowers one.
- In an accepted system, a subsystem misses no deadline and has no job dropped, unless `--overrun` names it or one of its tasks. That's so whatever its policy and offsets, whatever any team holds, and however long the run. With no `--overrun`, a run never ends with a miss.

## What's only tested

- Reading the description and the options, and printing: the text, the percentages, the worst supplies and set-aside ticks that are shown, the average demand that's shown for a hyperperiod, and the exit codes.
- How long a run lasts, and the total of missed deadlines on its last line.
- The trace, including which ticks it calls `hold` or `wait`, and the ticks that each subsystem is shown to have used.
- That a named task does overrun, by how much, and which `--overrun` wins.
- That `late` changes nothing in the plan.
- Which subsystem each switch is shown to enter or leave.
- That EDF does go on to the hyperperiod soon after those 4096 periods, and that it's the *least* common multiple of the periods.
- How long planning takes, and that a chosen period is one that can be decided.
- With no holds, one tick less really misses a deadline on the worst supply, as well as failing the test. With holds the test is cautious, and it may not.

The compiler checks that planning reads no clock, or anything else but the description, so a plan doesn't depend on how fast or busy the machine is. Overflow and indexes are checked at run time. `stet prove` lists one assumption about this code: that `after_slot`, which is one step of the parent, returns.

## Speed

The example is planned in a few milliseconds, and an hour of it runs in under a second. Forty subsystems of 250 tasks are planned in a second or two on four cores. Under fixed priorities, the time grows with the square of one subsystem's tasks: a thousand take five seconds, and four thousand take over a minute.

Under EDF, with no period given, a hundred tasks are typically planned in under half a second, a thousand in two or three seconds, and ten thousand in up to half a minute. The command uses its thousandth to find a period that's quick to test. That can be far longer than the tasks' own periods, if they nearly fill the processor.

An exact test is still slow when the tasks' periods are unrelated, and the budget is within a hair of their average load. It can then take minutes or far longer. Under EDF, the answer can also depend on intervals of over 2^60 ticks, and then the command exits with 4 and prints no plan. That happens in these ways:

- **A fixed period is long, or unlucky.** Under EDF, the time grows with the square of the period. Ten million ticks have taken 40 seconds, and exit code 4 has been seen from 30 million. At any period, the load may also happen to fall just short of a whole tick: forty tasks take minutes at 184830, and an instant at 200000. Leaving the period out usually avoids both.
- **A range has no quick period that's cheap enough.** That's been seen where those within the thousandth are all of ten million ticks or more, and the range ends before a deadline would set the budget. With no range, the longest period is 10^12, so it takes slow tasks and a high load, with dear switches, holds or early deadlines. It's been seen from a shortest task period of 20 billion ticks at 99%, 3 billion at 99.9%, and 300 million at 99.99%. Coarser ticks or rounder task periods avoid it.
- **The search has to test an unlucky period.** That's rare, and needs a period of under 2000 ticks, which is too short to trade for a neighbor, or one at the start of a range. The slowest that's been seen took a few seconds.
- **One subsystem needs nearly all of the processor,** to within about a millionth. This one can be slow under any policy.

Testing holds against other budgets is slow in the same way, if budgets with short, unrelated periods fill all but a sliver of the processor, and the holder's period is vast. With a sliver of three billionths that has taken ten seconds, and with less, over a minute.
