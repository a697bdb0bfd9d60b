#!/bin/sh
# Plays the built program, $PROGRAM. This runs in an empty folder.
set -eu

# A seed repeats a whole season.
yes 'crownhill 9 gentle' | head -n 12 > plans
"$PROGRAM" --seed 7 < plans > first
"$PROGRAM" --seed 7 < plans > second
diff first second
grep -q 'The season closes after 12 weeks' first

# The highest price that can be typed sells nothing.
yes 'dentdale 9223372036854775807 quick' | head -n 12 | "$PROGRAM" --seed 7 > out
grep -Eq '^You +0 +20 +0d$' out

# A line of 10 MB and 100,000 mistakes change nothing.
{ head -c 10000000 /dev/zero | tr '\0' x; echo; yes 'a 8' | head -n 100000; cat plans; } > noisy
"$PROGRAM" --seed 7 < noisy > out
[ "$(tail -n 7 out)" = "$(tail -n 7 first)" ]
