#!/bin/sh
# Runs the built program, PROGRAM, with arguments, and checks what it prints and how it exits.
set -eux

"$PROGRAM" --help > out
grep -qxF 'usage: parade' out
grep -qxF 'Bring the town parade over a floating bridge, in good order and with dry boots.' out

status=0
"$PROGRAM" fete > out 2> err || status=$?
test "$status" = 2
test ! -s out
test "$(cat err)" = "parade: it doesn't take any operands (see --help)"
