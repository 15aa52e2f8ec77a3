# Notes

## Open questions
None.

## Rules that must always hold
1. A game ends just when our league's rules say so, and no play comes after an announced inning.
2. No run past the cap counts, even on a home run, and both teams have the same cap in any inning. Except
   on a home run, a home team that ends the game while it's batting wins by the least lead that ends it,
   which changes no result and no chance. Every other run counts, and no counted run is taken back. So if
   it's the umpire's announcement that ends the game, the home team keeps its whole lead.
3. The line ends exactly at a win, a loss or a tie, and it's the one that the final score gives.
4. The chances come from our league's plays and rules, and the two teams' chances add up to 100%.
5. One fluke in a situation that we've seldom seen doesn't decide what that situation is worth.
6. The line never looks ahead: before its row, an announcement affects a game's chances only through
   what's learned of the league.
7. The captions go to the largest swings.
8. No child is named for a mistake. A caption, or the winning play's line, names only a player who did
   something well. That line names one only for a hit, a walk, a sacrifice, or a steal with nobody out on it.
9. Every game but a tie has a winning play, however it ends. The winner wasn't ahead just before it, and
   is ahead after it and after every later play, by the runs that counted. The table and the chart give
   the same line for it, for either team.
10. The line score shows both teams' names in full.
11. A record that can't be right is refused, with its line, and is never charted or learned from. Up to
    a blank `game` or an unreadable line, each game's first problem is listed. Neither causes a right row
    to be blamed, or a game to be called unfinished.
12. The direction marks U+200E, U+200F and U+061C never change any answer. Neither they nor doubled
    spaces change which game or team is meant.

## Other rules
These are the ones that neither SPEC.md nor README.md gives.

### Files and records
- `--out` can't be one of the inputs.
- Rows with the same `game` are one game, even in different files, so each game needs its own id.
- A row that runs over several lines, one of which isn't UTF-8, isn't judged. Only that line is listed.
- A run on a third out by a double play, a fielder's choice or a strikeout is taken on the scorer's word.

### How a game ends
- Being out of reach under the cap doesn't end a game. A league that stops there adds a `called` row.
- A called game keeps its score, however early it's called, and even in the middle of an inning.
- An announced game ends by "time limit", even with a mercy rule's lead or in a scheduled last inning,
  unless it's a walk-off or is called.
- A game that's called before an announced inning's first play has the ending of the last inning with
  a play ("called in the 4th"). Its `(game called)` step is in the announced half ("top 5").

### What's learned
- Only games that are still in doubt count toward how often games are called or announced. A game is in
  doubt while the team that's behind could at least tie, under the cap and the mercy rule and without any
  announcement. Nothing after an announcement counts toward either, though its plays are learned from.
- A game that's called or announced during an inning, even between its halves, counts as called after
  that inning. One that's announced before an inning's first play went on from the inning before.
- An inning's chance of a call is the games that were called after it, over five more than all that were
  called or went on. Its chance of being announced is the games that were announced before it started,
  over five more than all that went on to it. The five keep one rainy day from making a habit.
- Those chances are the same for every game, whether it's close, lopsided or out of reach.
- The chances suppose that no rally goes past 60 more runs. A real one still counts in full.

### The line and its captions
- Until a game is over, its chance is written as no less than "<1%" and no more than ">99%".
- Being called, or going on where games are often called or announced, is a step of its own, and can get
  a caption.
- An announcement's step is in the next play's half, and is there even if the line doesn't move. No "play
  goes on" step comes before it. Its caption adds "There's no run cap." only if the inning would have had
  one, and "That's the game." if it ends the game.
- A caption may name a player on either team, and a batter for a hit on which someone was out. It names
  nobody for an intentional walk, or for a steal on which someone was out.
- The scores on a caption are those after its play, with the charted team's first.
- The winning play's line doesn't depend on the chances, so it names the batter of a winning sacrifice
  even if that cost the team a few points.

### The chart
- An announcement is marked by a dashed upright line, labeled "Last inning" below the plot.
- A half with no play gets no figure in the line score.
- A long team name moves the plot to the right, and the page grows by as much. It gets room to spare,
  most of all for letters outside ASCII, since a picture can't know which font will draw them.
- The winning play's line moves the cards and the plot down, and a tie's chart leaves no gap for it. If
  its name is too long for the page, the page grows wider.
