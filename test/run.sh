#!/bin/sh
# Plays the built program, $PROGRAM. This runs in an empty folder.
set -eu

# A seed repeats a whole season.
yes 'crownhill 9 gentle' | head -n 12 > plans
"$PROGRAM" --seed 7 < plans > first
"$PROGRAM" --seed 7 < plans > second
diff first second
grep -q 'The season closes after 12 weeks' first

# The highest price that can be typed sells nothing.
yes 'dentdale 9223372036854775807 quick' | head -n 12 | "$PROGRAM" --seed 7 > out
grep -Eq '^You +0 +20 +0d$' out

# A line of 10 MB and 100,000 mistakes change nothing.
{ head -c 10000000 /dev/zero | tr '\0' x; echo; yes 'a 8' | head -n 100000; cat plans; } > noisy
"$PROGRAM" --seed 7 < noisy > out
[ "$(tail -n 7 out)" = "$(tail -n 7 first)" ]

# Nor does a line of a million bills.
{ yes 'then c' | head -n 1000000 | tr '\n' ' '; echo; cat plans; } | "$PROGRAM" --seed 7 > out
grep -q '^Your plan has room for only one bill.$' out
[ "$(tail -n 7 out)" = "$(tail -n 7 first)" ]

# Nor does a line of a million tonics.
{ yes tonic | head -n 1000000 | tr '\n' ' '; echo; cat plans; } | "$PROGRAM" --seed 7 > out
grep -q '^Your plan has room for only one tonic.$' out
[ "$(tail -n 7 out)" = "$(tail -n 7 first)" ]

# Nor do 100,000 strays on one line, or one on each of 100,000.
{ yes 'a tonic' | head -n 100000 | tr '\n' ' '; echo; yes '8 d g' | head -n 100000; cat plans; } \
  | "$PROGRAM" --seed 7 > out
[ "$(grep -c '^Did you mean Acheford' out)" = 1 ]
[ "$(grep -c '^Did you mean Dentdale' out)" = 100000 ]
[ "$(tail -n 7 out)" = "$(tail -n 7 first)" ]

# A bottle on top of the highest price overflows nothing.
yes 'dentdale 9223372036854775807 quick tonic' | head -n 12 | "$PROGRAM" --seed 7 > out
[ "$(grep -c '^You sold no tonic.$' out)" = 12 ]

# A season without bills plays as it always has. This sum is of 100 seasons from before there were
# bills, each from its first board on.
for seed in $(seq 1 25); do
  for lap in 'f 10 g' 'a 8 g,b 6 q,c 12 g,d 9 g,e 5 q,f 12 g' 'f 9 g,a 4 q,f 11 g,e 7 g' \
    'c 7 q,c 10 g,e 3 q,b 8 g,d 9 g'; do
    yes "$lap" | tr , '\n' | head -n 12 | "$PROGRAM" --seed "$seed" | sed -n '/^=== Week 1 /,$p'
  done
done > unbilled
[ "$(cksum < unbilled)" = "1065359461 1338259" ]

# So does a season with bills but no tonic. This sum is of 100 seasons from before there was a
# tonic, with bills that are kept, broken and doubted.
for seed in $(seq 1 25); do
  for lap in 'f 10 g then f' 'a 8 g then b,b 3 q then c,c 12 g then a' \
    'f 9 g then c,a 4 q then e,e 2 g' 'c 7 q then d,b 5 g,e 3 q then b,b 8 g'; do
    { yes "$lap" | tr , '\n' | head -n 12; echo 'd 5 q'; } | "$PROGRAM" --seed "$seed"
  done
done > billed
[ "$(cksum < billed)" = "1048765228 1488496" ]
