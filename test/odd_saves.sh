#!/bin/sh
# Tries the built program, $PROGRAM, where school.save isn't an ordinary file.
set -eu

mkfifo school.save
status=0
timeout 10 "$PROGRAM" --resume < /dev/null > replies 2> errors || status=$?
test "$status" = 1 || { echo "--resume exited with $status"; exit 1; }
test ! -s replies
grep -q 'school\.save' errors
