#!/bin/sh
# Checks README.md's table of fixed routes on the built program, $PROGRAM. This runs in an empty
# folder. If a change moves these numbers, see that it was meant to, and then update both.
set -eu

# plans LAP GENTLE_PRICE QUICK_PRICE EXTRAS prints a season's twelve lines.
plans() {
  echo "$1" | awk -v gentle="$2" -v quick="$3" -v extras="$4" '{
    for (week = 0; week < 12; week++) {
      line = $(week % NF + 1) " " (week < 9 ? gentle " g" : quick " q")
      if (extras ~ /tonic|both/) line = line " tonic"
      if (extras ~ /bills|both/ && week < 11) line = line " then " $((week + 1) % NF + 1)
      print line
    }
  }'
}

# check LAP GENTLE_PRICE QUICK_PRICE WINS, where WINS is with neither, bills, the tonic and both.
check() {
  wins=
  for extras in neither bills tonic both; do
    plans "$1" "$2" "$3" "$extras" > plans
    for seed in $(seq 0 199); do "$PROGRAM" --seed "$seed" < plans; done > out
    [ "$(grep -c '^=== The season closes after 12 weeks' out)" = 200 ]
    wins="${wins:+$wins }$(awk '/^You win the season!/ { won++ } END { print won + 0 }' out)"
  done

  [ "$wins" = "$4" ] || { echo "\"$1\" wins $wins, and README.md says $4" >&2; exit 1; }
}

check 'f'           9 4 '0 98 5 101'
check 'f a f e'     9 4 '32 92 56 100'
check 'a b c d e f' 9 4 '1 104 5 106'
check 'f c f d'     9 4 '0 0 0 0'
check 'b'           8 5 '0 187 0 178'
