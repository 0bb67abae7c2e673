# budgets

Finds the smallest periodic budget that each subsystem needs for its own tasks, and then runs the subsystems' different schedulers beneath one parent, in simulated time.

    stet build -o tmp/budgets
    tmp/budgets plan examples/simulator.txt
    tmp/budgets run examples/simulator.txt --overrun motion=300
    tmp/budgets run examples/simulator.txt --ticks 5000 --trace

## Describing a system

    switch 20                            # what one switch between subsystems costs

    subsystem motion rm                  # its budget's period is chosen for it
      task actuators  cost 350  period 2000
      task buffet     cost 1200 period 25000  offset 500

    subsystem sound dm period 1000..4000 # or chosen from a range, or fixed by one number
      task warnings   cost 300  period 50000  deadline 4000

Times are whole ticks, up to 10^12. A deadline is at most the task's period, which is its default. The policies are all preemptive: `edf` (earliest deadline first), `rm` (shortest period first), `dm` (shortest deadline first) and `fp` (first listed first). A file named `-` is standard input.

## Reading the plan

    motion (rm): budget 407, period 1201, 37.22% with switching
      set by task buffet, interval 20000, demand 6500
      worst supply 6502, or 6485 with one tick less

Motion gets 407 ticks in every 1201. Over 20000 ticks, `buffet` and the tasks ahead of it can ask for 6500. However badly the budgets fall, they supply 6502, but budgets of 406 might not.

Each period also costs two switches. The system is accepted if budgets and switches together fit in the processor.

## Running it

`run` prints the plan, runs an accepted system, and reports what each subsystem used and how each task fared.

| Option | |
|-|-|
| `--ticks N` | How long to run. The default is ten jobs of the slowest task. |
| `--overrun motion=300` | Motion's jobs take 300% of their cost. `motion.buffet=300` picks one task, and with no percentage the jobs never finish. It can be repeated. |
| `--trace` | Lists what the processor does at each moment. |

It exits with 0 if all is well, 1 for a rejected system, 2 for bad input, 3 for lost output, 4 if the test can't be decided, and 5 if a deadline was missed in the run.

## What's proved

These hold whenever the program gives an answer.

- A budget that a subsystem is given passes the supply test at its period, and one tick less fails. The test is defined over every interval, though the code only looks at a few. An accepted system's parent has exactly those budgets.
- The parent never grants a subsystem more than its budget in any of its periods, and has granted all of it by the end of each.
- Nothing that other subsystems' jobs do changes when a subsystem runs, or which deadlines it meets. So an overrun can't cause a miss in another subsystem.

## What's only tested

- A subsystem that keeps to its costs misses no deadline at all. Tests check the supply formula against the worst placing of budgets, and the subsystems' schedulers against a plain one that decides at every tick.
- No other allowed period would cut a subsystem's share by more than a thousandth of it, and a system isn't rejected needlessly, beyond that thousandth.
- Every change of subsystem is paid for by a switch.
- The choice of task and interval to report, the order of priorities, reading the description, and printing.

Overflow is checked at run time.

## Speed

The example is planned in a few milliseconds, and an hour of it runs in under a second. Forty subsystems of 250 tasks are planned in about five seconds on four cores.

An exact EDF test is slow when the budget's period is very long, the budget is within a tick of the tasks' average load, and their periods are unrelated. At ten million ticks a period, such cases have taken 40 seconds. From about a billion, the answer can depend on intervals of over 2^60 ticks, and the command exits with 4. A shorter `period` range, coarser ticks or rounder task periods avoid both.
