// One team's chance of winning through one game, from the first pitch to the result.
part story_terms

import ./games { Game, Play }
import ./league { Announcement, HalfInning, Score, Side }
import ./odds { Chance, Odds, certain }

// Where games are often called or announced, it's news when one is `continued` for another inning.
pub type Cause = play(Play) | continued | announced(Announcement) | called

// `score` is as it stood after the step.
pub data Step { half: HalfInning, cause: Cause, score: Score, before: Chance, after: Chance }

pub fn Step.swing(self) -> Int { @after - @before }

pub fn Step.ends_game(self) -> Bool {
  match @cause {
    :play(play) => play.next is :over(_)
    :continued => false
    :announced(made) => made.next is :over(_)
    :called => true
  }
}

fn for_side(home_chance: Chance, side: Side) -> Chance {
  if side == :home { home_chance } else { certain - home_chance }
}

fn final_chance(score: Score) -> Chance { (1 + score.lead().sign()) * certain / 2 }

// The next four functions each make one kind of step, in the home team's line.

fn play_step(play: Play, odds: Odds) -> Step {
  half = play.before.half
  after = match play.next {
    :same_half(now) => odds.at(now)
    :next_half(_) => odds.at_end_of(half, play.before.announced, play.score)
    :over(_) => final_chance(play.score)
  }

  Step { half, cause: :play(play), score: play.score, before: odds.at(play.before), after }
}

// Goes from the chance at the end of an inning to the chance before `play`, the next one's first.
fn continued_step(play: Play, before: Chance, after: Chance) -> Step {
  Step { half: play.before.half, cause: :continued, score: play.before.score, before, after }
}

fn announced_step(previous: Step, made: Announcement, odds: Odds) -> Step {
  score = previous.score
  after = match made.next {
    :same_half(now) | :next_half(now) => odds.at(now)
    :over(_) => final_chance(score)
  }

  Step { half: made.half, cause: :announced(made), score, before: previous.after, after }
}

fn called_step(previous: Step, score: Score) -> Step {
  after = final_chance(score)
  Step { half: previous.half, cause: :called, score, before: previous.after, after }
}

fn home_line(game: Game, odds: Odds) -> List<Step> {
  claim result.last() is some(last) and last.after == final_chance(game.score)
  claim is_unbroken(result)
  claim plays_in(result) == game.plays
  claim every step in result { is_true_to(step, game, odds, :home) }
  claim resumes_play(result)
  claim announces_once(result)
  claim result[0].cause is :play(_)

  var steps = List<Step>()
  for index, play in game.plays {
    invariant plays_in(steps) == game.plays[..index]
    invariant every step in steps { is_true_to(step, game, odds, :home) }
    invariant is_unbroken(steps) and resumes_play(steps) and announces_once(steps)
    invariant if index == 0 {
      steps.is_empty()
    } else {
      steps.size > 0 and steps[0].cause is :play(_)
    }

    invariant if steps.last() is some(last) {
      previous = game.plays[index - 1]
      last.half == latest_half(previous)
        and if games.left_at(previous) is :over(_) { last.after == final_chance(previous.score) }
    }

    played = play_step(play, odds)
    if steps.last() is some(last) and last.after != played.before {
      steps.push(continued_step(play, last.after, played.before))
    }

    steps.push(played)
    if play.announcement is some(made) { steps.push(announced_step(played, made, odds)) }
  }

  if game.ending == :called { steps.push(called_step(steps[steps.size - 1], game.score)) }
  steps
}

fn seen_by(side: Side, home_steps: [Step]) -> List<Step> {
  claim never panics
  claim plays_in(result) == plays_in(home_steps)

  home_steps.map(step => {
    Step { ..step, before: for_side(step.before, side), after: for_side(step.after, side) }
  })
}

// Returns the steps in `side`'s chance of winning.
pub fn line(game: Game, odds: Odds, side: Side) -> List<Step> {
  // The line ends exactly at a win, a loss or a tie, as the final score says.
  spec ours = if side == :home { game.score.home } else { game.score.away }
  spec theirs = game.score.home + game.score.away - ours
  claim result.last() is some(last)
    and last.after == if ours > theirs { 1_000_000 } else if ours < theirs { 0 } else { 500_000 }
  claim is_unbroken(result)

  // Every play has one step, in order, from the chance of the situation that it found to the chance
  // of the one that it left.
  claim plays_in(result) == game.plays
  claim every step in result { is_true_to(step, game, odds, side) }
  claim result[0].cause is :play(_) and resumes_play(result)

  // An announcement has one step, right after the play that it followed.
  claim announces_once(result)

  // All that can stop it is a chance that's out of range, or the stack, of which it needs little.
  claim never panics except [odds.to_chance, "deep recursion"]

  seen_by(side, home_line(game, odds))
}

pub proof fn chances_add_up(game: Game, odds: Odds) {
  claim line(game, odds, :home).size == line(game, odds, :away).size
  claim every index, step in line(game, odds, :home) {
    step.before + line(game, odds, :away)[index].before == 1_000_000
      and step.after + line(game, odds, :away)[index].after == 1_000_000
  }
}

// This holds for any home line at all, so it doesn't rest on the odds being worked out.
pub proof fn sides_add_up(home_steps: [Step]) {
  spec home = seen_by(:home, home_steps)
  spec away = seen_by(:away, home_steps)
  claim home.size == home_steps.size and away.size == home_steps.size
  claim every index in 0..home_steps.size {
    home[index].before + away[index].before == 1_000_000
      and home[index].after + away[index].after == 1_000_000
  }
}

// A half goes to the even number, so that the two teams' figures add up to 100.
fn whole_percent(chance: Chance) -> Int {
  claim never panics
  claim (result * 10_000 - chance).abs() <= 5000

  chance.mul_div(100, certain, :half_even) else panic("a percentage is small")
}

pub proof fn percentages_add_up(chance: Chance) {
  claim whole_percent(chance) + whole_percent(1_000_000 - chance) == 100
}

// Only a result is shown as 0% or 100%.
pub fn percent(chance: Chance, is_final: Bool = false) -> Text {
  rounded = whole_percent(chance)
  if is_final or 0 < rounded < 100 { return "{rounded}%" }
  if rounded == 0 { "<1%" } else { ">99%" }
}
