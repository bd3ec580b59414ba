#!/bin/sh
# Plays the built program, $PROGRAM. It runs in an empty folder.
set -eu

printf 'done\nskip\nrank h g\nannounce\nskip\n' | "$PROGRAM" --seed 1 --years 1 > out
grep -A3 'jury: Ardovia (you)' out | grep -q 'Galuria 10\.\.\.'
grep -A3 'jury: Ardovia (you)' out | grep -q '12 points, go to Halveth'
grep -q 'The season goes to' out
