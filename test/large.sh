#!/bin/sh
# Runs the built program, $PROGRAM, on plans far larger than any dinner.
set -eu

# Two dishes of 20,000 steps each, whose conflict is a chain through all of them.
recipe() {
  echo "dish $1"
  seq 20000 | sed "s/.*/step $2 Step &\nwait at most 1s/"
}
recipe Quick 1m > quick
recipe Slow 365d > slow
"$PROGRAM" -k long add quick > /dev/null
"$PROGRAM" -k long add slow > out
grep -q '^Dinner is at after the year 9999' out
"$PROGRAM" -k long start quick > out
[ "$(grep -c 'Step [0-9]* \(takes\|ends\)' out)" = 40000 ]

# A thousand dishes, of which each finished one conflicts with each that hasn't begun.
mkdir many
seq 1000 | awk '{
  runs = $1 % 2 ? "{\"start\":" now ",\"end\":" now "}" : ""
  step = "{\"title\":\"Cook\",\"takes\":7200,\"wait\":{\"longest\":3600}}"
  printf "%s{\"name\":\"Dish %d\",\"steps\":[%s],\"runs\":[%s]}", NR == 1 ? "{\"dishes\":[" : ",", $1, step, runs
} END { print "]}" }' now="$(date +%s)" > many/plan.json
"$PROGRAM" -k many delay 'dish 2' 1m > out
[ "$(grep -c 'can no longer meet' out)" = 500 ]

# The same plans, with a start that the finished dishes can't wait for, and an end that's too soon.
day=$(date -d '3 days' +%F)
"$PROGRAM" -k many at "$day" 12:00 > out
[ "$(grep -c 'can no longer wait for dinner' out)" = 500 ]
"$PROGRAM" -k long at "$day" 12:00 to 13:00 > out
"$PROGRAM" -k long postpone 1h > out
grep -q '^Quick and Slow can no longer be ready by' out
[ "$(grep -c 'Step [0-9]* \(takes\|ends\)' out)" = 60000 ]

# An update that retitles every one of 20,000 steps, when all but the last have begun.
mkdir begun
seq 19999 | awk '{
  steps = steps "{\"title\":\"Old " $1 "\",\"takes\":60},"
  runs = runs (NR == 1 ? "" : ",") "{\"start\":0,\"end\":60}"
} END {
  print "{\"dishes\":[{\"name\":\"Quick\",\"steps\":[" steps "{\"title\":\"Last\",\"takes\":1}],\"runs\":[" runs "]}]}"
}' > begun/plan.json
"$PROGRAM" -k begun update quick > out
[ "$(grep -c '^  Step [0-9]* .* began' out)" = 19999 ]
recipe Slow 1m > slow
"$PROGRAM" -k long update slow > out
[ "$(grep -c '^  Step [0-9]* *1m' out)" = 40000 ]

# The same 20,000 steps with one title, which was saved with a no-break space.
sed -i 's/Step [0-9]*/Stir\xc2\xa0well/g' begun/plan.json
sed 's/Step [0-9]*/Stir\xe2\x80\x89well/' quick > stirred
"$PROGRAM" -k begun update stirred > out
[ "$(grep -c '^  Stir well .* began' out)" = 19999 ]
sed -i '39998s/1m/2m/' stirred
code=0
"$PROGRAM" -k begun update stirred 2> out || code=$?
[ "$code" = 1 ]
grep -q 'step 19999 has to stay as 1m Stir well$' out

# A thousand dishes that are all delayed.
mkdir delayed
held="\"held_until\":$(date -d '1 day' +%s)"
sed "s/\"held_until\":[0-9]*,//; s/\"runs\":\[[^]]*\]/$held/g" many/plan.json > delayed/plan.json
"$PROGRAM" -k delayed show > out
[ "$(grep -c '^  Cook is delayed until' out)" = 1000 ]
