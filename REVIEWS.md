# Reviews

## 2027-01-09, of 4f46681
Two small bugs. I found no wrong score, ending or winning play, and no panic, lost data or slow run.

### What I tried
- 800 made-up leagues with random rules, calls and announcements, against a separate umpire. All 15,582
  final scores and endings agreed. For 2,446 of those games I checked either team's table and chart: each
  row's score, the winning play, the line's heights and end, and that the largest swings have the captions.
- The chances against the results, in leagues of 600 and 1,000 games. See the first gap below.
- Files that are empty, cut short, given twice, joined, piped or linked, or have a BOM, CR LF, CR or
  UTF-16. Wrong rules files, and `--out` as a link to an input.
- Names with markup, quotes, line breaks, control characters and other scripts, and four charts in Chromium.
- One game of 120,000 plays, with a name of 200,000 letters: 6 s.

### Bugs
1. **An invisible direction mark in a name is drawn as "�" in the winning play.** Such marks come with
   pasted names, most of all in Hebrew and Arabic, and a scorer can't see them.

       sed 's/Luca/Luca\xe2\x80\x8e/; s/Comets/Comets\xe2\x80\x8e/' examples/plays.csv > marked.csv
       tmp/main chart --rules examples/league.json marked.csv --game 3 --out marked.svg
       tmp/main plays --rules examples/league.json marked.csv --game 3

   - Right: the line looks like "Winning play: single by Luca in the bottom of the 6th". The chart's
     captions and title, and `games`, all show a name with this mark (U+200E) cleanly.
   - Seen: "Winning play: single by Luca� in the bottom of the 6th", in bold on the chart and in `plays`.
     `plays` also prints "Comets� 14, Foxes 13", and `--team Comets`, as `games` lists it, is refused.

2. **A line that isn't UTF-8 hides the problems before it.** It costs a scorer one more run.

       LC_ALL=C sed -e '3s/flyout/fly/' -e '500s/$/\xe9/' examples/plays.csv > two.csv
       tmp/main games --rules examples/league.json two.csv

   - Right: lines 3 and 500 are both listed. NOTES.md says that each game's first problem is, and that
     reading stops at the line that isn't UTF-8. If line 500 has a cell too many instead, both are listed.
   - Seen: only line 500, with exit code 1.

### For the owner to decide
README.md or NOTES.md names each of these, so none counts as a bug.
- **A game that's called in the middle of an inning favors the visitors, and the chances don't know.** It's
  learned as called after the inning, as if the home team had batted. With the example rules and 633 of
  1,000 games called, many in mid-inning, a home team at 50% earned 46%. With a cap of 2 runs and 499 of
  600 called, one at 49% earned 34%. Should the chances allow for it?
- **Such a game keeps its unfinished inning.** The home team leads 1-0 after four, the visitors score two
  in the top of the 5th, and it's called. The visitors win, and get the winning play. Many leagues go back
  to the last full inning, and no rule says so here. Their scorers would have to delete those rows.
- **A run on an inning-ending double play counts.** With one out, first and third and a tie in the last
  half, `groundout,3,,1` is a walk-off and "Winning play: groundout". That's right for a tag, but wrong for
  the usual force, and nothing warns the scorer.
- **A good play can cost points.** In 100 made-up leagues of 12 games, the worst was 5: a steal of third
  took a team from 46% to 41%.
- **The winning play often has no name,** though the ticket asks for one on any play. That's the open
  question in NOTES.md.

## 2027-01-09, of 13c5289
A second look at the same code, so the two bugs above still stand. Three more small ones, all in what's
refused. I found no wrong score, panic, lost data or slow run.

### What I tried
- Each play's chance against the exact one, which a separate model worked out from the habits that made up
  the games: 9 leagues of 3,000 games, and about 20,000 rows. With caps, mercy rules, extra innings, and
  calls or announcements between innings, no row was 2 points off. Announcements during an inning are the
  gap below.
- 400 charts, with every text measured in Chromium: games of 1 to 30 innings, with long, Cyrillic, Hebrew
  and Arabic names. No text overlapped another, or left its card or the page.
- The same season with its games' rows mixed, split over files, and with shuffled columns and notes. All
  60 charts were the same, byte for byte.
- 5,000 files of one game each (0.5 s), and a league that plays to the clock with `innings` at 99 (2 s).
- `--out` as a hard link to an input, the file on standard input, a dangling link or a folder, and printing
  to a full disk. Stray quotes, semicolons, blank cells, huge numbers in the rules, and rare but legal plays.

### Bugs
1. **A home run on which a runner is out is refused.** A runner on first misses home plate and is out on
   appeal. With fewer than two out, the batter still has a home run, and one run scores.

       printf '%s\n' game,away,home,inning,half,play,outs,bases,runs g,A,B,1,top,walk,0,1,0 \
         g,A,B,1,top,home_run,1,,1 g,A,B,,,called,,, > missed.csv
       tmp/main games --rules examples/league.json missed.csv

   - Right: "A 1, B 0". README.md lets anyone be put out, and asks only that a home run leave nobody on.
   - Seen: "missed.csv:3: a home run brings everyone home", with exit code 1. No game can be charted until
     the scorer writes some other play, such as `triple`, which the chart then reports.

2. **Only the first row with a blank `game` is listed, and right rows are blamed for the others.**

       sed '100s/^2//; 300s/^5//' examples/plays.csv > blank.csv
       tmp/main games --rules examples/league.json blank.csv

   - Right: lines 100 and 300, which are in games 2 and 5. NOTES.md says that each game's first problem is
     listed, and that a wrong record is refused with its line.
   - Seen: line 100, and then line 301, with "the outs, bases and runs add up to more players than were in
     the play". Line 301 is right as it stands, and line 300 isn't mentioned.

3. **A game or a team that's given just as the records have it is refused,** if it has two spaces in a row
   or a no-break space.

       sed 's/Foxes/Red  Foxes/; s/^3,/May  3,/' examples/plays.csv > spaced.csv
       tmp/main plays --rules examples/league.json spaced.csv --game 'May  3'
       tmp/main plays --rules examples/league.json spaced.csv --game 7 --team 'Red  Foxes'

   - Right: the tables. `--help` says that `--game` is "the game, as the records name it".
   - Seen: "there's no game" and "--team must be Red Foxes or Otters in this game", with exit code 2. One
     plain space works. With a no-break space, the name that's refused looks just like the one asked for.

### For the owner to decide
- **Where umpires announce the last inning while it's being played, the late chances can be 18 points off.**
  Such a game is learned as called, as NOTES.md says and the ticket asked. So the chances allow for a call
  until the inning's last out, even once the time for announcing it has passed.

  I made up a league with the example rules that never calls a game. It announces between the halves, in
  20% of 3rd innings, 50% of 4ths and 70% of 5ths. A home team that ended an unannounced 5th down 5-4 was
  shown at 7%, and its true chance was 26%. "Play goes on" then took it to 26% and got the third caption,
  though the game could no longer have stopped there. That caption was on 7 of 196 charts, in seasons of
  12 and 100 games. Should an inning that ends unannounced count as sure to be followed by another?
