#!/bin/sh
# Tests the output and exit codes of the built program, $PROGRAM.
set -eu
. "$(dirname "$0")/checks.sh"

printf 'switch 1\nsubsystem a rm period 10\ntask t cost 4 period 25\n' > in
expect_exit 0 "$PROGRAM" plan in
expect_line out 'a (rm): budget 3, period 10'

expect_exit 2 "$PROGRAM" plan missing
expect_line err 'no such file or folder'

expect_exit 0 "$PROGRAM" --help
expect_line out usage
