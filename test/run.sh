#!/bin/sh
# Runs many copies of the built program, $PROGRAM, on one real plan.
set -eu
export XDG_STATE_HOME="$PWD/state"

fail() { echo "$1"; cat out; exit 1; }

# Twenty cooks add and start a dish at once, and none of them is lost.
for n in $(seq 20); do
  printf 'dish Dish %s\nstep 1h Cook\n' "$n" > "recipe$n"
  { "$PROGRAM" add "recipe$n" && "$PROGRAM" start "dish $n"; } > /dev/null &
done
wait
"$PROGRAM" show > out
[ "$(grep -c began out)" = 20 ] || fail "a dish or its start was lost"

# Twenty more minutes are reported at once, and they all count.
for n in $(seq 20); do "$PROGRAM" more 'dish 1' 1m > /dev/null & done
wait
"$PROGRAM" show > out
grep -q 'Cook  1h20m  began' out || fail "a report was lost"

# Nor are any lost to twenty updates of the same dish.
printf 'dish Dish 2\nstep 1h Cook\nstep 1m Plate\n' > recipe2
for n in $(seq 20); do
  "$PROGRAM" more 'dish 2' 2m > /dev/null &
  "$PROGRAM" update recipe2 > /dev/null &
done
wait
"$PROGRAM" show > out
grep -q 'Cook   1h40m  began' out && grep -q Plate out || fail "a report or the update was lost"

# Twenty postponements all count too, of a time that's read in the local zone.
export TZ=EAST-2
day=$(date -d '2 days' +%F)
"$PROGRAM" at "$day" 13:00 to 14:00 > /dev/null
for n in $(seq 20); do "$PROGRAM" postpone 1m > /dev/null & done
wait
TZ=UTC "$PROGRAM" show > out
grep -q "^Dinner is set for $day 11:20:00 to $day 12:20:00" out || fail "a postponement was lost"

# A reader waits for a process that holds the lock for a moment.
flock state/dinner sh -c 'touch locked; sleep 1; touch releasing' &
while [ ! -e locked ]; do sleep 0.05; done
"$PROGRAM" show > out 2>&1 || fail "show didn't wait for the lock"
[ -e releasing ] || fail "show ignored the lock"
wait

# A change gives up while another process holds the lock, and says so.
code=0
flock state/dinner "$PROGRAM" drop 'dish 1' > out 2>&1 || code=$?
[ "$code" = 3 ] && grep -q 'another terminal is holding the plan' out || fail "the lock was ignored"
