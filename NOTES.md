# Notes

## Open questions
None.

## Rules that must always hold
1. The line ends exactly at a win, a loss or a tie, and it's the one that the final score gives.
2. Our league's rules are kept: no half-inning counts more runs than the cap, and a game ends just
   when the rules say so.
3. The chances come from our league's plays and rules, and the two teams' chances add up to 100%.
4. One fluke in a situation that we've seldom seen doesn't decide what that situation is worth.
5. The captions go to the largest swings.
6. No child is named for a mistake. A caption, or the winning play's line, names only a player who did
   something well. That line names one only for a hit, a walk, a sacrifice, or a steal with nobody out on it.
7. A record that can't be right is refused, with its line, and is never charted or learned from.
8. Except on a home run, a home team that ends the game while it's batting wins by the least lead
   that ends it. Every other run counts, up to the cap, and this changes no result and no chance.
   If it's the umpire's announcement that ends the game, the home team keeps its whole lead.
9. The line score shows both teams' names in full.
10. No play comes after an announced inning, no counted run is taken back, and both teams have the same
    cap in any inning.
11. The line never looks ahead: before its row, an announcement affects a game's chances only through
    what's learned of the league.
12. The winner wasn't ahead just before the winning play, and is ahead after it and after every later
    play, by the runs that counted. Every game has one, however it ends, except a tie.
13. The table and the chart give the same line for the winning play, for either team.
14. The direction marks U+200E, U+200F and U+061C never change any answer. Neither they nor doubled
    spaces change which game or team is meant.
15. Up to a blank `game` or an unreadable line, each game's first problem is listed. Neither causes a right
    row to be blamed, or a game to be called unfinished.

## Other rules
- A tie is half a win, so its line ends at 50%.
- Runs past the cap never count, even on a home run.
- A called game keeps its score, however early it's called, and even in the middle of an inning.
- A game that's called before an announced inning's first play has the ending of the last inning with
  a play ("called in the 4th"). Its `(game called)` step is in the announced half ("top 5").
- A run on a third out by a double play, a fielder's choice or a strikeout is taken on the scorer's word.
- Every game that's still in doubt has the same chance of being called, whether it's close or lopsided.
- A batter may be named for a hit that helped their team, even if someone was out on it.
- The chances follow the league's records, even where that makes a good play cost its team a few points.
- One wrong record stops every command, whichever game it's in.
- A row that runs over several lines, one of which isn't UTF-8, isn't judged. Only that line is listed.
- Rows with the same `game` are one game, even in different files, so each game needs its own id.
- Being out of reach under the cap doesn't end a game. A league that stops there adds a `called` row.
- A game that's called during an inning is learned as called after it. Five games that went on are
  added to each inning's count, so one rainy day doesn't make a habit.
- Once the team that's behind can't even tie, under the cap and the mercy rule, a game no longer
  counts toward how often games are called, whether it's stopped or played out.
- A game that's announced during an inning, even between its halves, is learned as called at that row.
- One that's announced before an inning's first play went on from the inning before. An inning's chance
  of that is the games so announced, over five more than all that went on to it. Only games still in
  doubt count, judged without any announcement. The chances of one that's out of reach still allow for one.
- Plays after an announcement are learned from as usual, but nothing after it counts toward calls.
- Being called, or going on where games are often called or announced, is a step of its own, and can get
  a caption.
- An announcement is one step, in the next play's half, even if the line doesn't move. No "play goes on"
  step comes before it. Its caption adds "There's no run cap." only if the inning would have had one,
  and "That's the game." if it ends the game.
- The chart marks an announcement with a dashed upright line, labeled "Last inning" below the plot.
- A half with no play gets no figure in the line score.
- An announced game ends by "time limit", even with a mercy rule's lead or in a scheduled last inning,
  unless it's a walk-off or is called.
- The game that's charted is among those learned from.
- The chances suppose that no rally goes past 60 more runs. A real one still counts in full.
- Until a game is over, its chance is written as no less than "<1%" and no more than ">99%".
- There are five captions, or fewer if fewer steps moved the line. Of equal swings, the earlier leads.
- A caption may name a player on either team. It names nobody for an error, a wild pitch, a hit batter
  or an intentional walk, or for a steal on which someone was out.
- The scores on a caption are those after its play, with the charted team's first.
- A long team name moves the plot to the right, and the page grows by as much. It gets room to spare,
  most of all for letters outside ASCII, since a picture can't know which font will draw them.
- The winning play's line doesn't depend on the chances, so it names the batter of a winning sacrifice
  even if that cost the team a few points.
- On the chart, that line is under the subtitle, and moves the cards and the plot down. If a name is too
  long for the page, the page grows wider. A tie's chart leaves no gap for it.
- `--out` can't be one of the inputs.
