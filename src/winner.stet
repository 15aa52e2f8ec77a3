// Finds the play that won a game.
import ./games { Game }
import ./league { Score }

// Says whether the team that has more runs at the end has more at this score too.
spec fn has_winner_ahead(score: Score, final: Score) -> Bool {
  if final.home > final.away { score.home > score.away } else { score.away > score.home }
}

// Returns the position of the play on which the winner took the lead for the last time.
pub fn find_play(game: Game) -> Int? {
  claim (result is none) == (game.score.away == game.score.home)

  // The winner wasn't ahead just before it, and is ahead after it and after every later play.
  claim if result is some(index) {
    0 <= index < game.plays.size
      and not has_winner_ahead(game.plays[index].before.score, game.score)
      and every later in index..game.plays.size {
        has_winner_ahead(game.plays[later].score, game.score)
      }
  }

  // The losers never get the credit, and nor does a play that scored no run.
  claim if result is some(index) {
    batting = game.plays[index].before.half.batting
    game.score.of(batting) > game.score.of(batting.other())
      and game.plays[index].score.of(batting) > game.plays[index].before.score.of(batting)
  }

  outcome = game.score.lead().sign()
  if outcome == 0 { return none }
  game.plays.find_last_where(play => play.before.score.lead().sign() != outcome)
}
