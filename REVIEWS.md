# Reviews

## 2027-01-09, of 4f46681
Two small bugs. I found no wrong score, ending or winning play, and no panic, lost data or slow run.

### What I tried
- 800 made-up leagues with random rules, calls and announcements, against a separate umpire. All 15,582
  final scores and endings agreed. For 2,446 of those games I checked either team's table and chart: each
  row's score, the winning play, the line's heights and end, and that the largest swings have the captions.
- The chances against the results, in leagues of 600 and 1,000 games. See the first gap below.
- Files that are empty, cut short, given twice, joined, piped or linked, or have a BOM, CR LF, CR or
  UTF-16. Wrong rules files, and `--out` as a link to an input.
- Names with markup, quotes, line breaks, control characters and other scripts, and four charts in Chromium.
- One game of 120,000 plays, with a name of 200,000 letters: 6 s.

### Bugs
1. **An invisible direction mark in a name is drawn as "�" in the winning play.** Such marks come with
   pasted names, most of all in Hebrew and Arabic, and a scorer can't see them.

       sed 's/Luca/Luca\xe2\x80\x8e/; s/Comets/Comets\xe2\x80\x8e/' examples/plays.csv > marked.csv
       tmp/main chart --rules examples/league.json marked.csv --game 3 --out marked.svg
       tmp/main plays --rules examples/league.json marked.csv --game 3

   - Right: the line looks like "Winning play: single by Luca in the bottom of the 6th". The chart's
     captions and title, and `games`, all show a name with this mark (U+200E) cleanly.
   - Seen: "Winning play: single by Luca� in the bottom of the 6th", in bold on the chart and in `plays`.
     `plays` also prints "Comets� 14, Foxes 13", and `--team Comets`, as `games` lists it, is refused.

2. **A line that isn't UTF-8 hides the problems before it.** It costs a scorer one more run.

       LC_ALL=C sed -e '3s/flyout/fly/' -e '500s/$/\xe9/' examples/plays.csv > two.csv
       tmp/main games --rules examples/league.json two.csv

   - Right: lines 3 and 500 are both listed. NOTES.md says that each game's first problem is, and that
     reading stops at the line that isn't UTF-8. If line 500 has a cell too many instead, both are listed.
   - Seen: only line 500, with exit code 1.

### For the owner to decide
README.md or NOTES.md names each of these, so none counts as a bug.
- **A game that's called in the middle of an inning favors the visitors, and the chances don't know.** It's
  learned as called after the inning, as if the home team had batted. With the example rules and 633 of
  1,000 games called, many in mid-inning, a home team at 50% earned 46%. With a cap of 2 runs and 499 of
  600 called, one at 49% earned 34%. Should the chances allow for it?
- **Such a game keeps its unfinished inning.** The home team leads 1-0 after four, the visitors score two
  in the top of the 5th, and it's called. The visitors win, and get the winning play. Many leagues go back
  to the last full inning, and no rule says so here. Their scorers would have to delete those rows.
- **A run on an inning-ending double play counts.** With one out, first and third and a tie in the last
  half, `groundout,3,,1` is a walk-off and "Winning play: groundout". That's right for a tag, but wrong for
  the usual force, and nothing warns the scorer.
- **A good play can cost points.** In 100 made-up leagues of 12 games, the worst was 5: a steal of third
  took a team from 46% to 41%.
- **The winning play often has no name,** though the ticket asks for one on any play. That's the open
  question in NOTES.md.
