// One team's chance of winning through one game, from the first pitch to the result.
import ./games { Game, Play }
import ./league { HalfInning, Score, Side }
import ./odds { Chance, Odds, certain }

// In a league that often runs out of time, it's news when a game is `continued` for another inning.
pub type Cause = play(Play) | continued | called

// `score` is as it stood after the step.
pub data Step { half: HalfInning, cause: Cause, score: Score, before: Chance, after: Chance }

pub fn Step.swing(self) -> Int { @after - @before }

pub fn Step.ends_game(self) -> Bool {
  match @cause {
    :play(play) => play.next is :over(_)
    :continued => false
    :called => true
  }
}

fn for_side(home_chance: Chance, side: Side) -> Chance {
  if side == :home { home_chance } else { certain - home_chance }
}

fn final_chance(score: Score) -> Chance { (1 + score.lead().sign()) * certain / 2 }

fn home_line(game: Game, odds: Odds) -> List<Step> {
  var steps = List<Step>(), before = odds.at(game.plays[0].before)
  for play in game.plays {
    half = play.before.half
    resumed = odds.at(play.before)
    if resumed != before {
      steps.push(Step { half, cause: :continued, score: play.before.score, before, after: resumed })
      before = resumed
    }

    after = match play.next {
      :same_half(now) => odds.at(now)
      :next_half(_) => odds.at_end_of(half, play.score)
      :over(_) => final_chance(play.score)
    }

    steps.push(Step { half, cause: :play(play), score: play.score, before, after })
    before = after
  }

  if game.ending == :called {
    steps.push(Step {
      half: game.last_half(),
      cause: :called,
      score: game.score,
      before,
      after: final_chance(game.score),
    })
  }

  steps
}

// Returns the steps in `side`'s chance of winning.
pub fn line(game: Game, odds: Odds, side: Side) -> List<Step> {
  home_line(game, odds).map(step => {
    Step { ..step, before: for_side(step.before, side), after: for_side(step.after, side) }
  })
}

// Only a result is shown as 0% or 100%. A half goes to the even number, so that the two teams'
// figures add up to 100.
pub fn percent(chance: Chance, is_final: Bool = false) -> Text {
  rounded = chance.mul_div(100, certain, :half_even) else panic("a percentage is small")
  if is_final or 0 < rounded < 100 { return "{rounded}%" }
  if rounded == 0 { "<1%" } else { ">99%" }
}
