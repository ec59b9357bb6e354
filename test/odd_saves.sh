#!/bin/sh
# Tries the built program, $PROGRAM, where school.save isn't an ordinary file.
set -eu

complain() {
  echo "$1, with $(ls -ld school.save)"
  exit 1
}

resume_is_refused() {
  status=0
  timeout 10 "$PROGRAM" --resume > replies 2> errors || status=$?
  test "$status" = 1 || complain "--resume exited with $status"
  test ! -s replies || complain "--resume began a game"
  grep -q 'school\.save' errors || complain "the error doesn't name the file"
}

saving_fails() {
  for order in save 'save anyway'; do
    echo "$order" | timeout 10 "$PROGRAM" | grep -qx "The year couldn't be saved." \
      || complain "'$order' didn't fail at once"
  done
}

echo save | "$PROGRAM" --seed 7 > /dev/null
mv school.save year
mkfifo pipe
mkdir folder

# A pipe is refused even when a whole year is waiting in it.
ln -s /dev/stdin school.save
cat year | resume_is_refused
rm school.save

for make in mkfifo 'ln -s pipe' mkdir 'ln -s folder' 'ln -s school.save'; do
  $make school.save
  resume_is_refused < /dev/null
  saving_fails
  rm -r school.save
done

for target in /dev/null nowhere; do
  ln -s "$target" school.save
  resume_is_refused < /dev/null
  rm school.save
done

# A link to an ordinary file is as good as the file.
ln -s year school.save
"$PROGRAM" --resume < /dev/null | grep -qx 'THE ONE ROOM SCHOOL (seed 7)'
