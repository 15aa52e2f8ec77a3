// The terms in which the claims describe a line.
part of story

spec fn is_unbroken(steps: [Step]) -> Bool {
  every index in 1..steps.size { steps[index].before == steps[index - 1].after }
}

spec fn plays_in(steps: [Step]) -> [Play] {
  steps.flat_map(step => if step.cause is :play(play) { [play] } else { [] })
}

spec fn share(side: Side, home_chance: Int) -> Int {
  match side {
    :home => home_chance
    :away => 1_000_000 - home_chance
  }
}

spec fn worth(side: Side, score: Score) -> Int {
  if score.home == score.away { return 500_000 }
  share(side, if score.home > score.away { 1_000_000 } else { 0 })
}

spec fn latest_half(play: Play) -> HalfInning {
  if play.announcement is some(made) { made.half } else { play.before.half }
}

// Says whether a step has the inning, the score and `side`'s chances of what caused it.
spec fn is_true_to(step: Step, game: Game, odds: Odds, side: Side) -> Bool {
  match step.cause {
    :play(play) => step.half == play.before.half
      and step.score == play.score
      and odds.at(play.before) returns _
      and step.before == share(side, odds.at(play.before))
      and match play.next {
        :same_half(now) => odds.at(now) returns _ and step.after == share(side, odds.at(now))
        :next_half(_) => odds.at_end_of(step.half, play.before.announced, play.score) returns _
          and step.after
            == share(side, odds.at_end_of(step.half, play.before.announced, play.score))
        :over(_) => step.after == worth(side, play.score)
      }
    :continued => step.after != step.before
    :announced(made) => step.half == made.half and match made.next {
      :same_half(now) | :next_half(now) =>
        odds.at(now) returns _ and step.after == share(side, odds.at(now))
      :over(_) => step.after == worth(side, step.score)
    }
    :called => game.ending == :called
      and step.half == latest_half(game.plays[game.plays.size - 1])
      and step.score == game.score
      and step.after == worth(side, game.score)
  }
}

// Says whether each `continued` step comes just before a play, and has its inning and score.
spec fn resumes_play(steps: [Step]) -> Bool {
  every index, step in steps {
    if step.cause is :continued {
      steps.get(index + 1) is some(following)
        and following.cause is :play(play)
        and step.half == play.before.half
        and step.score == play.before.score
    }
  }
}

// Says whether the `announced` steps are just those that follow a play with an announcement, and
// each has that announcement and that play's score.
spec fn announces_once(steps: [Step]) -> Bool {
  every index, step in steps {
    match step.cause {
      :play(play) => if play.announcement is some(made) {
        steps.get(index + 1) is some(following) and following.cause == :announced(made)
      }
      :announced(made) => index > 0
        and steps[index - 1].cause is :play(play)
        and play.announcement == made
        and step.score == play.score
      else => true
    }
  }
}
