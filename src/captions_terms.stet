// The terms in which the claims describe the captions.
part of captions

// Says whether the step at `a` is a larger swing than the one at `b`, or as large and earlier.
spec fn outranks(steps: [Step], a: Size, b: Size) -> Bool {
  size_a = (steps[a].after - steps[a].before).abs()
  size_b = (steps[b].after - steps[b].before).abs()
  size_a > size_b or (size_a == size_b and a < b)
}

// Returns a play's names, with all of them blanked but that of a player who did something well: a
// hit, a walk, a sacrifice, a steal or an out that helped their own team. The step is in `side`'s
// line.
spec fn deserving(play: Play, step: Step, side: Side) -> Players {
  ours_rose = step.after > step.before
  ours_fell = step.after < step.before
  we_bat = play.before.half.batting == side
  helped_batters = if we_bat { ours_rose } else { ours_fell }
  helped_fielders = if we_bat { ours_fell } else { ours_rose }
  made_out = play.move.outs > 0
  match play.kind {
    :single | :double | :triple | :home_run | :walk | :sacrifice if helped_batters => Players {
      batter: play.players.batter,
    }
    :steal if helped_batters and not made_out => Players { runner: play.players.runner }
    :strikeout if helped_fielders and made_out => Players { pitcher: play.players.pitcher }
    :groundout | :flyout | :batter_out | :fielders_choice | :caught_stealing | :pickoff
        | :runner_out if helped_fielders and made_out => Players { fielder: play.players.fielder }
    else => Players {}
  }
}

spec fn redacted(step: Step, side: Side) -> Step {
  :play(play) = step.cause else return step
  Step { ..step, cause: :play(Play { ..play, players: deserving(play, step, side) }) }
}
