# Notes

## Open questions
- **What is a tie worth?** The chart has one line, so a tie counts as half a win, and ends at 50%.
- **Do runs past the cap count** when they score on the play that reaches it? Here they never do,
  even on a home run. Some leagues let them stand.
- **What is the score of a game that's called in the middle of an inning?** Here it stands. A league
  that goes back to the last full inning has to leave the unfinished one out of its records.
  Nor is there a shortest game: one that's rained out after a lead-off home run is the visitors' win.
- **Did a run beat the third out?** A row doesn't say who was out, or when. So a run on the third out
  is refused only where it can't have counted: on a groundout, flyout or other out by the batter, with
  two out. On a double play, a fielder's choice or a strikeout, a runner may have been tagged after
  it scored, so the scorer's word is taken, even if it was really a force out.
- **May a good play lower its team's chance?** Here it can, since each situation is learned from its
  own plays. In game 6 of the 12 examples, a steal of second takes a team from 25% to 23%. The chances
  could be made to rise with every base, but would then follow the league's records less closely.
- **Are lopsided games called sooner than close ones?** Here every game that's still in doubt has the
  same chance of being called. If umpires stop routs by choice, a lead in a close game looks too safe.
- **May a batter be named for a hit on which someone was out?** Here they are, if the play helped
  their team, as in "Bea singles. A runner is out. A run scores." That runner may be Bea.

## Rules that must always hold
1. The line ends exactly at a win, a loss or a tie, and it's the one that the final score gives.
2. Our league's rules are kept: no half-inning counts more runs than the cap, and a game ends just
   when the rules say so.
3. The chances come from our league's plays and rules, and the two teams' chances add up to 100%.
4. One fluke in a situation that we've seldom seen doesn't decide what that situation is worth.
5. The captions go to the largest swings.
6. No child is named for a mistake. A caption names only a player who did something well.
7. A record that can't be right is refused, with its line, and is never charted or learned from.
8. Except on a home run, a home team that ends the game while it's batting wins by the least lead
   that ends it. Every other run counts, up to the cap, and this changes no result and no chance.
9. The line score shows both teams' names in full.

## Other rules
- One wrong record stops every command, whichever game it's in. Each game's first problem is listed,
  but reading stops at a line that isn't CSV in UTF-8, or doesn't have a cell for each column.
- Rows with the same `game` are one game, even in different files, so each game needs its own id.
- Being out of reach under the cap doesn't end a game. A league that stops there adds a `called` row.
- A game that's called during an inning is learned as called after it. Five games that went on are
  added to each inning's count, so one rainy day doesn't make a habit.
- Once the team that's behind can't even tie, under the cap and the mercy rule, a game no longer
  counts toward how often games are called, whether it's stopped or played out.
- Being called, or going on where games are often called, is a step of its own, and can get a caption.
- The game that's charted is among those learned from.
- The chances suppose that no rally goes past 60 more runs. A real one still counts in full.
- Until a game is over, its chance is written as no less than "<1%" and no more than ">99%".
- There are five captions, or fewer if fewer steps moved the line. Of equal swings, the earlier leads.
- A caption may name a player on either team. It names nobody for an error, a wild pitch, a hit batter
  or an intentional walk, or for a steal on which someone was out.
- The scores on a caption are those after its play, with the charted team's first.
- A long team name moves the plot to the right, and the page grows by as much. It gets room to spare,
  most of all for letters outside ASCII, since a picture can't know which font will draw them.
- `--out` can't be one of the inputs.
