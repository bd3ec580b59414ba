#!/bin/sh
# Plays the built program, $PROGRAM. It runs in an empty folder.
set -e

printf 'done\nskip\nrank h g\nannounce\nskip\n' | "$PROGRAM" --seed 1 --years 1 > out
grep -A3 'jury: Ardovia (you)' out | grep -q 'Galuria 10\.\.\.'
grep -A3 'jury: Ardovia (you)' out | grep -q '12 points, go to Halveth'
grep -q 'The season goes to' out

# A long season, with dealing in every year, runs to its end and fits an 80-column terminal.
year=0
while [ "$year" -lt 500 ]; do
  printf 'help\naccept b\noffer c 12 12\noffer d 10 10\noffer e 9 9\ndone\nskip\nannounce\nskip\n\n'
  year=$((year + 1))
done | "$PROGRAM" --seed 2 --years 500 > out
test "$(grep -c 'And our top marks' out)" = 4000
grep -q 'The season goes to' out
test -z "$(awk 'length > 80' out)"

# So does one that's full of loans. Each favor that's earned is later lost or falls due, once.
year=0
while [ "$year" -lt 500 ]; do
  printf 'lend b 12\nborrow c 10\nlend d 8\noffer b 12 8\nborrow e 8\ndone\nskip\n'
  if [ $((year % 3)) = 0 ]; then echo 'give b 1'; fi
  printf 'announce\nskip\n\n'
  year=$((year + 1))
done | "$PROGRAM" --seed 2 --years 500 > out
grep -q 'The season goes to' out
test -z "$(awk 'length > 80' out)"
earned=$(grep -c ' now owes ' out)
lost=$(grep -c ' no longer owes ' out)
due=$(awk '/^=== Year/ { year = $3 } /^Favor / { print year, $3 }' out | sort -u | wc -l)
test "$earned" -gt 100
test "$earned" = "$((lost + due))"

# So does one of betrayals and apologies. Each betrayal before the last year is forgiven, once.
year=0
while [ "$year" -lt 500 ]; do
  printf 'apologize b\noffer b 12 8\napologize b\ndone\nskip\ngive b 1\nannounce\nskip\n\n'
  year=$((year + 1))
done | "$PROGRAM" --seed 2 --years 500 > out
grep -q 'The season goes to' out
test -z "$(awk 'length > 80' out)"
betrayals=$(sed '/^=== Year 500 /q' out | grep -c '^  Ardovia (you) promised Brisland')
test "$betrayals" -gt 100
test "$betrayals" = "$(grep -c '^Brisland now trusts you' out)"

# The prompt arrives while the input is still open, even through a pipe.
mkfifo keys screen
timeout 60 "$PROGRAM" < keys > screen &
exec 3> keys 4< screen
while read -r line <&4; do
  case $line in '> offer'*) break ;; esac
done
echo quit >&3
cat <&4 | grep -q 'stage door'
wait $!
