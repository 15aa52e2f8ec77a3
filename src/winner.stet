// Finds the play that won a game, and words the line that tells of it.
import printf
import ./captions
import ./games { Game, Play }
import ./league { HalfInning, Score }
import ./plays { Kind }

// Says whether the team that has more runs at the end has more at this score too.
spec fn has_winner_ahead(score: Score, final: Score) -> Bool {
  if final.home > final.away { score.home > score.away } else { score.away > score.home }
}

// Returns the position of the play on which the winner took the lead for the last time.
pub fn find_play(game: Game) -> Int? {
  claim (result is none) == (game.score.away == game.score.home)

  // The winner wasn't ahead just before it, and is ahead after it and after every later play.
  claim if result is some(index) {
    0 <= index < game.plays.size
      and not has_winner_ahead(game.plays[index].before.score, game.score)
      and every later in index..game.plays.size {
        has_winner_ahead(game.plays[later].score, game.score)
      }
  }

  // The losers never get the credit, and nor does a play that scored no run.
  claim if result is some(index) {
    batting = game.plays[index].before.half.batting
    game.score.of(batting) > game.score.of(batting.other())
      and game.plays[index].score.of(batting) > game.plays[index].before.score.of(batting)
  }

  outcome = game.score.lead().sign()
  if outcome == 0 { return none }
  game.plays.find_last_where(play => play.before.score.lead().sign() != outcome)
}

// Returns the name on the row if that player did something well: a hit, a walk, a sacrifice, or a
// steal with nobody out on it.
spec fn deserving(play: Play) -> Str {
  match play.kind {
    :single | :double | :triple | :home_run | :walk | :sacrifice => play.players.batter
    :steal if play.move.outs == 0 => play.players.runner
    else => ""
  }
}

// Returns the name to give for a winning play, or "" for none. The winners were batting, so a
// pitcher or a fielder who made an out on it isn't named.
fn credited_winner(play: Play) -> Str {
  credit = captions.credit(play) else return ""
  if credit.role.is_on_batting_team { credit.name } else { "" }
}

// `name` is empty if there's nobody to name.
fn wording(kind: Kind, name: Str, half: HalfInning) -> Text {
  credit: Text = if name.is_empty() { "" } else { " by {printf.replace_control_chars(name)}" }
  "Winning play: {kind.label()}{credit} in the {half.label()}"
}

// Returns a line such as "Winning play: single by Luca in the bottom of the 6th". A tie has none.
pub fn line(game: Game) -> Text? {
  claim (result is none) == (game.score.away == game.score.home)

  // A player who did well is named, and no child is named for a mistake.
  claim if find_play(game) is some(index) {
    winning = game.plays[index]
    result == wording(winning.kind, deserving(winning), winning.before.half)
  }

  play = game.plays[try find_play(game)]
  wording(play.kind, credited_winner(play), play.before.half)
}
