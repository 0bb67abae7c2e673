#!/bin/sh
# Checks that the built program, $PROGRAM, plans ordinary EDF subsystems within ten seconds each.
set -eu
. "$(dirname "$0")/checks.sh"

# Plans the file `system`, and expects this exit code and a line that starts with this text.
expect_plan() {
  if expect_exit "$1" timeout 10 "$PROGRAM" plan system && expect_line out "^$2"; then return; fi
  echo "124 is a timeout. There were $(grep -c '^task' system) tasks: $(head -n 4 system)"
  return 1
}

# Compares all that was printed with standard input.
expect_output() {
  cat out err > printed
  diff - printed
}

# Writes `system` with no period for its budget. The tasks share the load, in thousandths, equally.
# With `early`, every third task is due a twentieth of its period early.
# Usage: describe SWITCH COUNT LOAD FIRST_PERIOD STEP [early]
describe() {
  awk -v switch_cost="$1" -v count="$2" -v load="$3" -v first="$4" -v step="$5" \
    -v due="${6-}" 'BEGIN {
    print "switch", switch_cost
    print "subsystem a edf"
    for (k = 0; k < count; k++) {
      period = first + step * k
      printf "task t%d cost %.0f period %.0f", k, int(period * load / (1000 * count)), period
      printf " deadline %.0f\n", period - (due == "early" && k % 3 == 2 ? int(period / 20) : 0)
    }
  }' > system
}

describe 20 40 800 100003 22501
expect_plan 0 accepted
describe 20000 100 800 100000007 9000001
expect_plan 0 accepted

# These have small budgets, and the search meets periods at which the load is a hair below one.
describe 20 100 50 116300 4653
expect_plan 0 accepted
describe 5 40 20 174679 39303
expect_plan 0 accepted
describe 5 100 50 267374 2674
expect_plan 0 accepted

# Writes `system` with this period, thirty tasks that take exactly 60%, and one of 10 ticks a day.
describe_daily() {
  awk -v period="$1" 'BEGIN {
    print "switch 20"
    print "subsystem a edf period", period
    for (ms = 20; ms < 50; ms++) print "task t" ms, "cost", 20 * ms, "period", 1000 * ms
    print "task log cost 10 period 86400000000"
  }' > system
}

describe_daily 1000
expect_plan 0 accepted
expect_output <<END
a (edf): budget 601, period 1000, 64.10% with switching
  set by task t20, interval about 1.23e28 (the hyperperiod), demand at least 600 a period
  worst supply just under 601 a period, or just under 600 a period with one tick less

accepted: budgets and switching take 64.10% of the processor
END

describe_daily 100
expect_plan 1 rejected
expect_output <<END
a (edf): no budget is enough
  fails at task t20, interval about 1.23e28 (the hyperperiod), demand at least 60 a period
  worst supply just under 60 a period, with all that switching leaves of period 100

rejected: not every subsystem has a budget
END

# A subsystem that fits gets its plan without help, whatever its tick, size and load. Rounding the
# costs down leaves a load like 75% a hair below a budget, at even the shortest periods.
for scale in '8 20011' '20 100003' '0 100000007' '20000 100000007' '20000 1000000007'; do
  first=${scale#* }
  for count in 5 40 100; do
    for load in 20 100 300 500 750 800 950 999; do
      for spread in 1 9; do
        for due in plain early; do
          describe "${scale% *}" $count $load "$first" $((first * spread / count + 1)) $due
          expect_plan 0 accepted
        done
      done
    done
  done
done
