#!/bin/sh
# Plays the built program, $PROGRAM. This runs in an empty folder.
set -eu

# A seed repeats a whole season.
yes 'crownhill 9 gentle' | head -n 12 > plans
"$PROGRAM" --seed 7 < plans > first
"$PROGRAM" --seed 7 < plans > second
diff first second
grep -q 'The season closes after 12 weeks' first

# The highest price that can be typed sells nothing.
yes 'dentdale 9223372036854775807 quick' | head -n 12 | "$PROGRAM" --seed 7 > out
grep -Eq '^You +0 +20 +0d$' out

# Plays the lines on standard input and then the plans, from a file and through a pipe, and checks
# that the season closes as it did without them. What the game printed is left in out.
changes_nothing() {
  cat - plans > noisy
  "$PROGRAM" --seed 7 < noisy > out
  cat noisy | "$PROGRAM" --seed 7 > piped
  cmp out piped
  [ "$(tail -n 7 out)" = "$(tail -n 7 first)" ]
}

# on_one_line COUNT WORDS prints the words that many times over.
on_one_line() { yes "$2" | head -n "$1" | tr '\n' ' '; echo; }

# A line of 10 MB and 100,000 mistakes change nothing.
{ head -c 10000000 /dev/zero | tr '\0' x; echo; yes 'a 8' | head -n 100000; } | changes_nothing

# A line of a million bills changes nothing.
on_one_line 1000000 'then c' | changes_nothing
grep -q '^Your plan has room for only one bill.$' out

# A line of a million tonics changes nothing.
on_one_line 1000000 tonic | changes_nothing
grep -q '^Your plan has room for only one tonic.$' out

# 100,000 strays on one line, and one on each of 100,000 more, change nothing.
{ on_one_line 100000 'a tonic'; yes '8 d g' | head -n 100000; } | changes_nothing
[ "$(grep -c '^Did you mean Acheford' out)" = 1 ]
[ "$(grep -c '^Did you mean Dentdale' out)" = 100000 ]

# A bottle on top of the highest price overflows nothing.
yes 'dentdale 9223372036854775807 quick tonic' | head -n 12 | "$PROGRAM" --seed 7 > out
[ "$(grep -c '^You sold no tonic.$' out)" = 12 ]

# sum_of_seasons FROM LAP... rides each lap over and over in seasons 1 to 25, and prints a checksum
# of what the game said in each, from the line that begins with FROM. A lap is plans with commas
# between them. "d 5 q" is only read if week 12's plan has a bill, and so is refused.
sum_of_seasons() {
  from=$1
  shift
  for seed in $(seq 1 25); do
    for lap in "$@"; do
      { yes "$lap" | tr , '\n' | head -n 12; echo 'd 5 q'; } | "$PROGRAM" --seed "$seed" > season
      sed -n "/^$from/,\$p" season
    done
  done > seasons
  cksum < seasons
}

# A season without bills plays as it always has. This sum is of 100 seasons from before there were
# bills, each from its first board on.
sum=$(sum_of_seasons '=== Week 1 ' 'f 10 g' 'a 8 g,b 6 q,c 12 g,d 9 g,e 5 q,f 12 g' \
  'f 9 g,a 4 q,f 11 g,e 7 g' 'c 7 q,c 10 g,e 3 q,b 8 g,d 9 g')
[ "$sum" = "1065359461 1338259" ]

# So does a season with bills but no tonic. This sum is of 100 whole seasons from before there was a
# tonic, with bills that are kept, broken and doubted.
sum=$(sum_of_seasons BARBERS 'f 10 g then f' 'a 8 g then b,b 3 q then c,c 12 g then a' \
  'f 9 g then c,a 4 q then e,e 2 g' 'c 7 q then d,b 5 g,e 3 q then b,b 8 g')
[ "$sum" = "1048765228 1488496" ]
