#!/bin/sh
# Runs the built program on far more games than a league has, and on the longest game of all.
set -eu

examples="$(dirname "$0")/../examples"

# 6,000 games, of about 400,000 plays
awk 'NR == 1 { print; next } { rows[NR] = $0 }
  END { for (copy = 1; copy <= 500; copy++) for (row = 2; row <= NR; row++) print copy "-" rows[row] }' \
  "$examples/plays.csv" > many.csv
[ "$("$PROGRAM" games --rules "$examples/league.json" many.csv | wc -l)" -eq 6001 ]
"$PROGRAM" chart --rules "$examples/league.json" many.csv --game 500-3 --out many.svg
grep -q '>Win<' many.svg

# 99 scoreless innings and then an extra one, in which the visitors hit 1,000 home runs
echo '{"innings": 99}' > long.json
awk 'function side(inning, half) {
    for (outs = 1; outs <= 3; outs++) print "g,A,B," inning "," half ",strikeout," outs ",,0"
  }
  BEGIN {
    print "game,away,home,inning,half,play,outs,bases,runs"
    for (inning = 1; inning <= 99; inning++) { side(inning, "top"); side(inning, "bottom") }
    for (run = 1; run <= 1000; run++) print "g,A,B,100,top,home_run,0,,1"
    side(100, "top"); side(100, "bottom")
  }' > long.csv
"$PROGRAM" chart --rules long.json long.csv --game g --out long.svg
grep -q '>A 1000, B 0<' long.svg
grep -q '>Loss<' long.svg
