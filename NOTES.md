# Notes

## Open questions
- **What is a tie worth?** The chart has one line, so a tie counts as half a win, and ends at 50%.
- **Do runs past the cap count** when they score on the play that reaches it? Here they never do,
  even on a home run. Some leagues let them stand.
- **What is the score of a game that's called in the middle of an inning?** Here it stands. A league
  that goes back to the last full inning has to leave the unfinished one out of its records.

## Rules that must always hold
1. The line ends exactly at a win, a loss or a tie, and it's the one that the final score gives.
2. Our league's rules are kept: no half-inning counts more runs than the cap, and a game ends just
   when the rules say so.
3. The chances come from our league's plays and rules, and the two teams' chances add up to 100%.
4. One fluke in a situation that we've seldom seen doesn't decide what that situation is worth.
5. The captions go to the largest swings.
6. No child is named for a mistake. A caption names only a player who did something well.
7. A record that can't be right is refused, with its line, and is never charted or learned from.
