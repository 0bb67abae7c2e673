#!/bin/sh
# Runs the built program, $PROGRAM, on a large system and on the largest numbers that it accepts.
set -eu
. "$(dirname "$0")/checks.sh"

# Forty teams with 250 tasks each, on unrelated periods. The first team hangs.
awk 'BEGIN {
  split("edf rm dm fp", policies)
  print "switch 2"
  for (team = 0; team < 40; team++) {
    print "subsystem team" team, policies[team % 4 + 1]
    for (task = 0; task < 250; task++) {
      period = 200003 + 7919 * task + 101 * team
      print "task t" task, "cost", int(period / 16000), "period", period, "deadline", period - 37 * task
    }
  }
}' > many
expect_exit 5 "$PROGRAM" run many --overrun team0
expect_line out '^accepted'
[ "$(awk '$1 ~ /^team[1-9][0-9]*\./ && $4 >= 10 && $5 == 0' out | wc -l)" -eq 9750 ]
[ "$(awk '$1 ~ /^team[0-9]+$/ && NF == 4 && $3 <= $2' out | wc -l)" -eq 40 ]

cat > huge <<END
switch 1000000000
subsystem a edf
  task t cost 300000000000 period 1000000000000 offset 1000000000000
subsystem b rm
  task t cost 300000000000 period 999999999999
END
expect_exit 5 "$PROGRAM" run huge --ticks 1000000000000000000 --overrun b=1000000
expect_line out '^a\.t .* 999999  *0$'

printf 'switch 1000000000000\nsubsystem a edf\ntask t cost 1 period 1000000000000\n' > dear
expect_exit 1 "$PROGRAM" plan dear
expect_line out 'no budget is enough'

# The first system again, with a hold in every task. Narrow ranges keep the searches short.
sed 's/^task .*/& hold 4 after 3/; s/^subsystem .*/& period 5000..5100/' many > holding
expect_exit 5 "$PROGRAM" run holding --overrun team0
[ "$(grep -c '^  holds: 3 of each budget' out)" -eq 40 ]
[ "$(awk '$1 ~ /^team[1-9][0-9]*\./ && $4 >= 10 && $5 == 0' out | wc -l)" -eq 9750 ]

cat > long <<END
switch 1000000000
subsystem a edf
  task t cost 200000000000 period 1000000000000 offset 1000000000000 hold 20000000000
subsystem b rm
  task t cost 200000000000 period 999999999999 hold 20000000000 after 180000000000
END
expect_exit 5 "$PROGRAM" run long --ticks 1000000000000000000 --overrun b=1000000
expect_line out '^a\.t .* 999999  *0$'

# Every task drops its late jobs, so the one that hangs under EDF can't stop the rest of its team.
sed 's/^task .*/& late drop/' holding > dropping
expect_exit 5 "$PROGRAM" run dropping --overrun team0.t0 --overrun team1
expect_line out '^team0\.t0 .* 0  *[1-9][0-9]*$'
[ "$(awk '$1 ~ /^team0\./ && $4 > 0' out | wc -l)" -eq 249 ]
[ "$(awk '$1 ~ /^team1\./ && $4 == 0 && $5 >= 10' out | wc -l)" -eq 250 ]
[ "$(awk '$1 ~ /^team([2-9]|[1-9][0-9])\./ && $4 >= 10 && $5 == 0' out | wc -l)" -eq 9500 ]

sed 's/^  task .*/& late drop/' long > stale
expect_exit 5 "$PROGRAM" run stale --ticks 1000000000000000000 --overrun b
expect_line out '^a\.t .* 999999  *0$'
expect_line out '^b\.t .* -  *0  *1000000$'
