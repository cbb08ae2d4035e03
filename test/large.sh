#!/bin/sh
# Updates many files while every start is killed, each a little later than the one before.
set -eu
count=${COUNT:-5000}

mkdir -p app/lib app/cache app/docs expected/lib expected/manual
for i in $(seq "$count"); do
  echo old > "app/lib/$i"
  echo junk > "app/cache/$i"
  echo "$i" > "app/docs/$i"
  echo new > "expected/lib/$i"
  echo "$i" > "expected/manual/$i.txt"
done

echo new > new
seq "$count" | sed 's|.*|replace new lib/&|' | "$PROGRAM" queue app libraries -
seq "$count" | sed 's|.*|move docs/& docs/&.txt|' | "$PROGRAM" queue app pages -
printf 'move docs manual\ndelete-tree cache\n' | "$PROGRAM" queue app tidy -

hundredths=1
while :; do
  code=0
  timeout --foreground --preserve-status -s KILL "${hundredths}e-2" "$PROGRAM" finish app > result \
    || code=$?
  [ "$code" = 137 ] || break
  hundredths=$((hundredths + 1 + hundredths / 4))
done

[ "$code" = 0 ]
printf 'applied libraries\napplied pages\napplied tidy\n' | diff - result
diff -r -x .finish-updates expected app
[ "$(ls app/.finish-updates)" = state.json ]
