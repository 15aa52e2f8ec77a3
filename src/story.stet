// One team's chance of winning through one game, from the first pitch to the result.
part story_terms

import ./games { Game, Play }
import ./league { Announcement, HalfInning, Score, Side }
import ./odds { Chance, Odds, certain }

// Where games are often called or announced, it's news when one is `continued` for another inning.
pub type Cause = play(Play) | continued | announced(Announcement) | called

// `score` is as it stood after the step.
pub data Step { half: HalfInning, cause: Cause, score: Score, before: Chance, after: Chance }

pub fn Step.swing(self) -> Int { @after - @before }

pub fn Step.ends_game(self) -> Bool {
  match @cause {
    :play(play) => play.next is :over(_)
    :continued => false
    :announced(made) => made.next is :over(_)
    :called => true
  }
}

fn for_side(home_chance: Chance, side: Side) -> Chance {
  if side == :home { home_chance } else { certain - home_chance }
}

fn final_chance(score: Score) -> Chance { (1 + score.lead().sign()) * certain / 2 }

fn home_line(game: Game, odds: Odds) -> List<Step> {
  claim result.last() is some(last) and last.after == final_chance(game.score)
  claim is_unbroken(result)
  claim plays_in(result) == game.plays
  claim every step in result { is_true_to(step, game, odds, :home) }
  claim resumes_play(result)
  claim announces_once(result)
  claim result[0].cause is :play(_)

  var steps = List<Step>(), before = odds.at(game.plays[0].before)
  for index, play in game.plays {
    invariant if steps.last() is some(last) { last.after == before } else { index == 0 }
    invariant plays_in(steps) == game.plays[..index]
    invariant every step in steps { is_true_to(step, game, odds, :home) }
    invariant resumes_play(steps)
    invariant announces_once(steps)
    invariant if index == 0 {
      steps.is_empty() and before == odds.at(game.plays[0].before)
    } else {
      steps[0].cause is :play(_)
    }

    invariant if index > 0 and games.left_at(game.plays[index - 1]) is :over(_) {
      before == final_chance(game.plays[index - 1].score)
    }

    half = play.before.half
    resumed = odds.at(play.before)
    if resumed != before {
      steps.push(Step { half, cause: :continued, score: play.before.score, before, after: resumed })
      before = resumed
    }

    after = match play.next {
      :same_half(now) => odds.at(now)
      :next_half(_) => odds.at_end_of(half, play.before.announced, play.score)
      :over(_) => final_chance(play.score)
    }

    steps.push(Step { half, cause: :play(play), score: play.score, before, after })
    before = after

    if play.announcement is some(made) {
      announced = match made.next {
        :same_half(now) | :next_half(now) => odds.at(now)
        :over(_) => final_chance(play.score)
      }

      steps.push(Step {
        half: made.half,
        cause: :announced(made),
        score: play.score,
        before,
        after: announced,
      })

      before = announced
    }
  }

  if game.ending == :called {
    steps.push(Step {
      half: steps[steps.size - 1].half,
      cause: :called,
      score: game.score,
      before,
      after: final_chance(game.score),
    })
  }

  steps
}

fn seen_by(side: Side, home_steps: [Step]) -> List<Step> {
  claim never panics
  claim plays_in(result) == plays_in(home_steps)

  home_steps.map(step => {
    Step { ..step, before: for_side(step.before, side), after: for_side(step.after, side) }
  })
}

// Returns the steps in `side`'s chance of winning.
pub fn line(game: Game, odds: Odds, side: Side) -> List<Step> {
  // The line ends exactly at a win, a loss or a tie, as the final score says.
  spec ours = if side == :home { game.score.home } else { game.score.away }
  spec theirs = game.score.home + game.score.away - ours
  claim result.last() is some(last)
    and last.after == if ours > theirs { 1_000_000 } else if ours < theirs { 0 } else { 500_000 }
  claim is_unbroken(result)

  // Every play has one step, in order, from the chance of the situation that it found to the chance
  // of the one that it left.
  claim plays_in(result) == game.plays
  claim every step in result { is_true_to(step, game, odds, side) }
  claim result[0].cause is :play(_) and resumes_play(result)

  // An announcement has one step, right after the play that it followed.
  claim announces_once(result)

  // All that can stop it is a chance that's out of range, or the stack, of which it needs little.
  claim never panics except [odds.to_chance, "deep recursion"]

  seen_by(side, home_line(game, odds))
}

pub proof fn chances_add_up(game: Game, odds: Odds) {
  claim line(game, odds, :home).size == line(game, odds, :away).size
  claim every index, step in line(game, odds, :home) {
    step.before + line(game, odds, :away)[index].before == 1_000_000
      and step.after + line(game, odds, :away)[index].after == 1_000_000
  }
}

// This holds for any home line at all, so it doesn't rest on the odds being worked out.
pub proof fn sides_add_up(home_steps: [Step]) {
  spec home = seen_by(:home, home_steps)
  spec away = seen_by(:away, home_steps)
  claim home.size == home_steps.size and away.size == home_steps.size
  claim every index in 0..home_steps.size {
    home[index].before + away[index].before == 1_000_000
      and home[index].after + away[index].after == 1_000_000
  }
}

// A half goes to the even number, so that the two teams' figures add up to 100.
fn whole_percent(chance: Chance) -> Int {
  claim never panics
  claim (result * 10_000 - chance).abs() <= 5000

  chance.mul_div(100, certain, :half_even) else panic("a percentage is small")
}

pub proof fn percentages_add_up(chance: Chance) {
  claim whole_percent(chance) + whole_percent(1_000_000 - chance) == 100
}

// Only a result is shown as 0% or 100%.
pub fn percent(chance: Chance, is_final: Bool = false) -> Text {
  rounded = whole_percent(chance)
  if is_final or 0 < rounded < 100 { return "{rounded}%" }
  if rounded == 0 { "<1%" } else { ">99%" }
}
