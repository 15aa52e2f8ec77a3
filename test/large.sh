#!/bin/sh
# Runs the built program on far more games than a league has, and on the longest game of all.
set -eu

examples="$(dirname "$0")/../examples"
header=game,away,home,inning,half,play,outs,bases,runs

# 6,000 games, of about 400,000 plays
awk 'NR == 1 { print; next } { rows[NR] = $0 }
  END { for (copy = 1; copy <= 500; copy++) for (row = 2; row <= NR; row++) print copy "-" rows[row] }' \
  "$examples/plays.csv" > many.csv
[ "$("$PROGRAM" games --rules "$examples/league.json" many.csv | wc -l)" -eq 6001 ]
"$PROGRAM" chart --rules "$examples/league.json" many.csv --game 500-3 --out many.svg
grep -q '>Win<' many.svg

# 99 scoreless innings and then an extra one, in which the visitors hit 1,000 home runs
echo '{"innings": 99}' > long.json
awk -v header="$header" 'function side(inning, half) {
    for (outs = 1; outs <= 3; outs++) print "g,A,B," inning "," half ",strikeout," outs ",,0"
  }
  BEGIN {
    print header
    for (inning = 1; inning <= 99; inning++) { side(inning, "top"); side(inning, "bottom") }
    for (run = 1; run <= 1000; run++) print "g,A,B,100,top,home_run,0,,1"
    side(100, "top"); side(100, "bottom")
  }' > long.csv
"$PROGRAM" chart --rules long.json long.csv --game g --out long.svg
grep -q '>A 1000, B 0<' long.svg
grep -q '>Loss<' long.svg
grep -q '>Winning play: home run in the top of the 100th<' long.svg

# A game that's announced before each inning from the 2nd to the 100th, so that all are worked out
# both ways. Each has a home run in its last inning.
echo '{"innings": 99, "run_cap": 1, "uncapped_if_announced": true}' > hurried.json
awk -v header="$header" 'function side(inning, half) {
    for (outs = 1; outs <= 3; outs++) print last ",A,B," inning "," half ",strikeout," outs ",,0"
  }
  BEGIN {
    print header
    for (last = 2; last <= 100; last++) {
      for (inning = 1; inning < last; inning++) { side(inning, "top"); side(inning, "bottom") }
      print last ",A,B,,,last_inning,,,"
      print last ",A,B," last ",top,home_run,0,,1"
      side(last, "top"); side(last, "bottom")
    }
  }' > hurried.csv
"$PROGRAM" chart --rules hurried.json hurried.csv --game 100 --out hurried.svg
grep -q 'time limit in the 100th<' hurried.svg
grep -q '>Last inning<' hurried.svg
