#!/bin/sh
# Plays whole years through the built program, $PROGRAM. It runs in an empty folder.
set -eu

for day in $(seq 20); do
  printf '%s\n' 'teach wrens add' 'quiz plovers borrow' 'correct plovers free-ten' \
    'tutor robins nell' slates register log 'log wrens robins swifts plovers' next
done > orders

"$PROGRAM" --seed 7 < orders > first
grep -q 'Day 20 of 20' first
grep -q '^  Day 19  subtract   tutored Elsie, Finn, Greta and Hugh$' first
grep -q '^Up to standard: [0-9]* of 15' first

# The seed decides the year.
"$PROGRAM" --seed 7 < orders > again
cmp first again
"$PROGRAM" --seed 8 < orders > other
test "$(tail -n +2 first)" != "$(tail -n +2 other)"

# The same year ends alike when each day has a sitting of its own.
head -n 9 orders > day
echo save | "$PROGRAM" --seed 7 > sittings
for day in $(seq 20); do
  echo save | cat day - | "$PROGRAM" --resume >> sittings
done
last_day() { sed -n '/^\[Day 20: 2 hours left\]$/,$p' "$1"; }
last_day sittings | grep -q '^Up to standard'
test "$(last_day sittings)" = "$(last_day first)"

# Every line fits a plain terminal.
awk 'length > 80 { print "too wide: " $0; exit 1 }' first other sittings
