# budgets

`budgets` is for people who put several teams' real-time software on one processor, such as the instruments, motion and sound of a flight simulator. Each team has tasks that repeat and have deadlines, and it schedules them in its own way. The command works out how much of the processor each team needs, and whether they all fit. It can then run them together in simulated time, to show that one team's trouble doesn't make another miss a deadline.

## An example

Build the command, from the top of this project:

    $ stet build -o tmp/budgets

Then look at the description of a system that comes with it:

    $ cat examples/simulator.txt
    # A training simulator, with a tick of one microsecond.
    switch 20

    subsystem instruments edf
      task attitude   cost 1800  period 16667  deadline 12000
      task airspeed   cost 900   period 20000
      task map        cost 9000  period 100000

    subsystem motion rm
      task actuators  cost 350   period 2000
      task washout    cost 900   period 10000
      task buffet     cost 1200  period 25000  offset 500

    subsystem sound dm period 1000..4000
      task mixer      cost 600   period 5333
      task warnings   cost 300   period 50000  deadline 4000
      task engines    cost 1500  period 21333

Each team's part is a *subsystem*, and time is counted in whole *ticks*. The task `actuators` has a new *job* every 2000 ticks. Each job costs 350 ticks of work, and is due when the next one comes in, unless a `deadline` says sooner. The word after a subsystem's name is its *policy*, which decides which of its jobs goes first. The `switch` line says that it takes 20 ticks to move the processor from one subsystem to another.

Now ask for a plan:

    $ tmp/budgets plan examples/simulator.txt
    instruments (edf): budget 1057, period 4211, 26.06% with switching
      set by task map, interval 100000, demand 24300
      worst supply 24304, or 24280 with one tick less

    motion (rm): budget 407, period 1201, 37.22% with switching
      set by task buffet, interval 20000, demand 6500
      worst supply 6502, or 6485 with one tick less

    sound (dm): budget 300, period 1408, 24.15% with switching
      set by task mixer, interval 5333, demand 900
      worst supply 900, or 897 with one tick less

    accepted: budgets and switching take 87.42% of the processor

Motion is given 407 ticks in every 1201. The 407 ticks are its *budget*, and the 1201 are the budget's *period*, which the command chose. Each period also costs two switches, so motion's *share* of the processor is 37.22%. The system is accepted because the three shares fit together.

The next two lines say why motion needs that much. In an interval of 20000 ticks, `buffet` and the tasks ahead of it can ask for 6500 ticks of work, which is their *demand*. A budget may come anywhere in its period, and the *worst supply* is what the interval is sure to get, however badly the budgets fall. With budgets of 407 that's 6502, which is enough, but with 406 it's only 6485. Comparing demand with worst supply in this way, wherever it matters, is called the *supply test*.

Finally, run the system while motion's jobs *overrun*, and take three times what they declared. A *parent* scheduler grants each subsystem its budget, and the subsystem's own policy spends it. The command prints the same plan again, which `tail` leaves out here, and then what happened:

    $ tmp/budgets run examples/simulator.txt --overrun motion=300 | tail -n 17
    subsystem    budget  most used in a period  used in all
    instruments    1057                   1057       243000
    motion          407                    407       339031
    sound           300                    300       189300

    task                  deadline  worst response  finished  missed
    instruments.attitude     12000            8108        60       0
    instruments.airspeed     20000           12282        50       0
    instruments.map         100000           96900        10       0
    motion.actuators          2000          355140       322     500
    motion.washout           10000               -         0     100
    motion.buffet            25000               -         0      39
    sound.warnings            4000            1855        20       0
    sound.mixer               5333            4664       188       0
    sound.engines            21333           20145        47       0

    ran 1,000,000 ticks: 639 deadlines missed

Motion misses its own deadlines, but it never gets more than its 407 ticks, and the other teams miss none. A job's *response* is the time from when it comes in to when it finishes.

## What's proved, and what's only tested

The compiler proves these for systems of any size, whenever the command gives an answer:

- Each budget passes the supply test at its period, and every smaller one fails. One tick less fails at the task and interval that the plan names.
- No other period that the team allows would cut its share by more than a thousandth of that share.
- No subsystem is granted more than its budget in any of its periods, and it has been granted all of it by the end of each.
- In an accepted system, a subsystem misses no deadline unless `--overrun` names it or one of its tasks.

It isn't proved that the command gives an answer. Planning can take minutes or longer, or give up, in the cases under [Speed and limits](#speed-and-limits).

The proofs start once the description has been read, and stop before the results are printed. So reading, printing and the exit codes are only tested. So are the trace, the ticks that each subsystem is shown to have used, and how long planning takes. [The proofs in full](#the-proofs-in-full) has both lists complete.

## Describing a system

A description has one `switch` line, and each `subsystem` line is followed by its `task` lines, as in the example. A `#` starts a comment. A file named `-` is standard input.

| Line | Meaning |
|-|-|
| `switch 20` | One switch between subsystems costs 20 ticks. |
| `subsystem motion rm` | The subsystem has the policy `rm`, and its budget may have any period. |
| `subsystem sound dm period 1000..4000` | The budget's period is chosen from this range. One number fixes it. |
| `task mixer cost 600 period 5333` | The task has a new job of 600 ticks every 5333. |

A task may also have these, in any order:

| Field | Meaning |
|-|-|
| `deadline 4000` | A job is due this long after it comes in. That's at most the task's period, which is the default. |
| `offset 500` | The first job comes in at this time, and not at 0. |
| `hold 40 after 300` | Part of each job can't be interrupted. See [Holds](#holds). |
| `late drop` | A job is abandoned at its deadline. See [Late jobs](#late-jobs). |

Times are whole ticks, up to 10^12. The policies are `edf` (earliest deadline first, or EDF), `rm` (shortest period first), `dm` (shortest deadline first) and `fp` (first listed first). The last three are called *fixed priorities*. Under all four, a more urgent job interrupts a less urgent one, and a tie goes to the task that's listed first.

Lines end, and are counted, at LF or CR LF. A comment is bad input if it has another character that an editor may show as a new line: a lone CR, a vertical tab, a form feed, U+0085, U+2028 or U+2029. Outside a comment, a lone CR or a form feed is just a space.

Teams' files can be joined into one description, but each must end with a line ending. Otherwise a comment on its last line takes in the next file's first line. One byte order mark is ignored at the start of any line.

### Holds

A task can hold the processor, for a transfer that mustn't be interrupted:

      task buffet     cost 1200 period 25000  hold 40 after 300

Each of its jobs does 300 ticks of work (`after` is 0 by default), and then 40 that nothing may interrupt, not even another subsystem. Both are part of its cost. The hold begins only if it fits in what's left of this period's budget. Otherwise the job waits, and while it's the one picked, the budget runs down and no task runs.

With that line in the example, motion's plan gains a fourth line:

    motion (rm): budget 446, period 1201, 40.47% with switching
      set by task buffet, interval 20000, demand 6500
      worst supply 6502, or 6485 with one tick less
      holds: 39 of each budget set aside, 0 of the demand is blocking

A task's *delay* is its hold less one, so a hold of one tick delays nobody. Waiting can waste the end of any budget, so the subsystem's longest delay is *set aside*, and the worst supply is that of the rest of the budget. The demand includes *blocking*, which is the longest delay of a task that's ranked lower, or under EDF, of one whose deadline is longer than the interval, if anything is due in it.

A hold can also keep other subsystems waiting. If it could do so for too long, the system is rejected, with a line like this:

    rejected: a hold in motion delays other budgets, interval 10, demand 11

That's the shortest interval that's too short for the budgets and switches of the whole periods in it, plus the longest delay of a subsystem with a longer period. Each team's period is chosen for its own share, without looking at other teams or their holds, and can be very short if switching is cheap. A `period` range that starts higher leaves more time for others' holds.

### Late jobs

A task can abandon a job that has gone stale:

      task map        cost 9000 period 100000 late drop

With `late finish`, which is the default, a late job runs on. With `late drop`, a job that's still unfinished at its deadline is dropped, whatever made it late, and the task's next job starts afresh at its usual time. Either way, finishing exactly at the deadline is on time. A hold that has begun still runs to its end, though its job counts as dropped, even if the hold was the last of its work. The plan doesn't depend on `late`.

Dropping doesn't keep a job from dragging its team down, since the job may still use the team's budget until its deadline. If the example's `attitude` is marked `late drop`, then `--overrun instruments.attitude=200` makes `airspeed` miss 9 deadlines, and `map` all 10.

## Options and exit codes

`plan FILE` prints the plan. `run FILE` prints it too, and then runs the system if it was accepted. It takes these options:

| Option | |
|-|-|
| `--ticks N` | How long to run. The default is ten jobs of the slowest task. |
| `--overrun motion=300` | Motion's jobs take 300% of their cost. `motion.buffet=300` picks one task, and with no percentage the jobs never finish. It can be repeated. |
| `--trace` | Lists what the processor does at each moment: `enter`, `leave`, `run`, `hold`, `wait`, `unused` or `idle`. |

Held ticks count as used, and waiting ones don't. An overrun never moves, lengthens or repeats a hold. A dropped job counts as missed, once, and not as finished or toward the worst response. The ticks that it ran count as used.

The command exits with 0 if all is well, 1 for a rejected system, 2 for bad input, 3 for lost output, 4 if the supply test can't be decided, and 5 if a deadline was missed in the run.

## The proofs in full

These hold for systems of any size, whenever the command gives an answer. The supply test sets the subsystem's longest delay aside, and counts blocking as demand.

### What's proved of the plan

- A subsystem is tested and run with exactly the tasks that were read, in its policy's order, with ties as listed.
- Its budget passes the supply test at its period, and every smaller one fails. The test is defined over every interval, though the code only looks at a few.
- One tick less fails at the task and interval that are reported, and the reported demand and blocking are that interval's.
  - Under fixed priorities, that's the highest task that fails, and an interval within its deadline that the budget does cover.
  - Under EDF, it's the shortest interval that fails and the heaviest task due at its end, or else a failing hyperperiod and the heaviest task of all. The *heaviest* task takes the largest share of the processor, and a *hyperperiod* is a common multiple of the tasks' periods.
  - The hyperperiod is only named in two cases. In one, the tasks overload a whole processor, and nothing fails within 4096 of the shortest task's periods. In the other, they'd fit a processor but the supply falls behind their average load, and nothing fails within a million of the shortest task's periods, or within 4096 of the longest's. Such a supply is never told of another interval that's past that million.
- The period is one that's allowed, and has room for the budget and two switches. No other allowed period would cut the subsystem's share by more than a thousandth of it.
- A subsystem is refused a budget only if no allowed period has room for one. Even all that switching leaves of its longest period then fails, at the task and interval that are reported. That's decided without searching for its budget, though the refusal is only shown once every other subsystem has its answer.
- If every subsystem has a budget, the system is accepted exactly if those budgets and their switches fit in the processor, and no hold delays them too long. That's only for the chosen periods. A rejected system may fit at others, which save that last thousandth or leave time for a hold.
- A system is rejected for a hold only if its budgets fit. The rejection names the shortest interval that's too short, its demand, and the first subsystem whose hold causes the longest delay there.

### What's proved of the run

- The parent has exactly the planned budgets. Whatever is held or overrun, it never grants a subsystem more than its budget in any of its periods, and has granted all of it by the end of each. So every interval gets at least the worst supply that the test counts on.
- At least one whole switch comes before the first grant, and between grants to different subsystems. Switching never comes out of a budget.
- A subsystem's jobs advance only in the ticks that it's granted, and each of those goes to the job that's holding, or else to the ready job that its policy picks. If that job must wait to hold, none runs. The subsystem's finished jobs, misses and worst responses are those of the tick-by-tick definition in src/schedule.stet.
- A hold begins just where it was declared in the job, whatever the job really costs, and only if it fits in what's left of the budget. Its job then has every tick for the declared length, with no other task, subsystem or switch among them, even if it's dropped meanwhile.
- Only a job of a `late drop` task is ever dropped, and never before its deadline. Such a job never runs past its deadline, except to end a hold that has begun. A dropped job never counts as finished, or toward the worst response.
- Every job that's due in a run is counted exactly once, as on time or as missed. A dropped job is missed.
- In a system with no hold of over one tick, nothing that other subsystems' jobs do changes when a subsystem is granted the processor, or its finished jobs, misses and worst responses.
- `--overrun` changes the cost of only the tasks that it names, and never lowers one.
- In an accepted system, a subsystem misses no deadline and has no job dropped, unless `--overrun` names it or one of its tasks. That's so whatever its policy and offsets, whatever any team holds, and however long the run. With no `--overrun`, a run never ends with a miss.

### What's only tested

- Reading the description and the options is only tested, and so is printing. That includes the text, the percentages, the worst supplies and set-aside ticks that are shown, the average demand that's shown for a hyperperiod, and the exit codes.
- So are how long a run lasts, and the total of missed deadlines on its last line.
- So is the trace, including which ticks it calls `hold` or `wait`, and which subsystem each switch enters or leaves. So are the ticks that each subsystem is shown to have used.
- Tests show that a named task does overrun, by how much, and which `--overrun` wins.
- They show that `late` changes nothing in the plan.
- They show that EDF does go on to the hyperperiod soon after those 4096 periods, and that it's the *least* common multiple of the periods. A failing interval up to twice as long as the 4096 may still be named instead.
- They check how long planning takes, and that a chosen period is one that can be decided.
- They show that with no holds, one tick less really misses a deadline on the worst supply, as well as failing the test. With holds the test is cautious, and it may not.

The compiler checks that planning reads no clock, or anything else but the description, so a plan doesn't depend on how fast or busy the machine is. Overflow and indexes are checked at run time. `stet prove` lists one assumption about this code: that `after_slot`, which is one step of the parent, returns.

## Speed and limits

The example is planned in a few milliseconds, and an hour of it runs in under a second. Forty subsystems of 250 tasks are planned in a second or two on four cores. Under fixed priorities, the time grows with the square of one subsystem's tasks: a thousand take five seconds, and four thousand take over a minute.

Under EDF, with no period given, a hundred tasks are typically planned in under half a second, a thousand in two or three seconds, and ten thousand in up to half a minute. The command uses its thousandth to find a period that's quick to test. That can be far longer than the tasks' own periods, if they nearly fill the processor.

An exact test is still slow when the tasks' periods are unrelated, and the budget is within a hair of their average load. It can then take minutes or far longer. Under EDF, the answer can also depend on intervals of over 2^60 ticks, and then the command exits with 4 and prints no plan. That happens in these ways:

- **A fixed period is long, or unlucky.** Under EDF, the time grows with the square of the period. Ten million ticks have taken 40 seconds, and exit code 4 has been seen from 30 million. At any period, the load may also happen to fall just short of a whole tick: forty tasks take minutes at 184830, and an instant at 200000. Leaving the period out usually avoids both.
- **A range has no quick period that's cheap enough.** That's been seen where those within the thousandth are all of ten million ticks or more, and the range ends before a deadline would set the budget. With no range, the longest period is 10^12, so it takes slow tasks and a high load, with dear switches, holds or early deadlines. It's been seen from a shortest task period of 20 billion ticks at 99%, 3 billion at 99.9%, and 300 million at 99.99%. Coarser ticks or rounder task periods avoid it.
- **The search has to test an unlucky period.** That's rare, and needs a period of under 2000 ticks, which is too short to trade for a neighbor, or one at the start of a range. The slowest that's been seen took a few seconds.
- **One subsystem needs nearly all of the processor,** to within about a millionth. This one can be slow under any policy.

Testing holds against other budgets is slow in the same way, if budgets with short, unrelated periods fill all but a sliver of the processor, and the holder's period is vast. With a sliver of three billionths that has taken ten seconds, and with less, over a minute.
