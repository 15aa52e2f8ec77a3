import ./league { HalfInning, Score, Situation }
import ./odds { odds_for }
import ./plays { Bases, Diamond, Move }
import ./sandlot { youth_rules }

const everyone = Players { batter: "Bea", runner: "Ray", pitcher: "Pia", fielder: "Fin" }

// A play with one out in the bottom of an inning, and the score 3-3 after three runs in this half.
fn play_of(kind: Kind, bases: Bases, move: Move, inning: league.Positive = 2) -> Play {
  before = Situation {
    half: HalfInning { inning, batting: :home },
    diamond: Diamond { outs: 1, bases },
    half_runs: 3,
    score: Score { away: 3, home: 3 },
  }

  (score, next) = youth_rules.after(before, kind, move)
  Play { before, kind, move, players: everyone, runs: score.home - 3, score, next }
}

fn told(play: Play, gain: Int) -> Text { describe(play, gain).join(" ") }

test "a good play is told with its player" {
  expect told(play_of(:double, 2, Move { outs: 0, bases: 2, runs: 1 }), 1)
    == "Bea doubles. A run scores."
  expect told(play_of(:home_run, 7, Move { outs: 0, bases: 0, runs: 4 }), 1)
    == "Bea hits a home run. 2 runs score. That's the run cap."
  expect told(play_of(:walk, 7, Move { outs: 0, bases: 7, runs: 1 }, inning: 6), 1)
    == "Bea draws a walk. A run scores. It's a walk-off!"
  expect told(play_of(:steal, 1, Move { outs: 0, bases: 2, runs: 0 }), 1)
    == "Ray steals a base. Runner on second, one out."
  expect told(play_of(:strikeout, 7, Move { outs: 1, bases: 7, runs: 0 }), -1)
    == "Pia pitches a strikeout. Bases loaded, two out."
  expect told(play_of(:groundout, 1, Move { outs: 2, bases: 0, runs: 0 }), -1)
    == "Fin gets the out. Double play. That's three outs."
}

test "a play that ends the game says how" {
  play = play_of(:groundout, 0, Move { outs: 1, bases: 0, runs: 0 })
  expect aftermath(Play { ..play, next: :over(:mercy) }) == "The mercy rule ends it."
  expect aftermath(Play { ..play, next: :over(:played_out) }) == "That's the game."
}

test "an announcement says if it lifts a cap that the inning would have had, or ends the game" {
  uncapped = league.Rules { ..youth_rules, uncapped_if_announced: true }
  (rules, inning, batting, home, more) = each(
    (uncapped, 5, Side.away, 4, " There's no run cap."),
    (uncapped, 6, Side.away, 4, ""),
    (uncapped, 5, Side.home, 3, ""),
    (uncapped, 5, Side.home, 4, " That's the game."),
    (youth_rules, 5, Side.away, 4, ""),
    (league.Rules { ..uncapped, run_cap: none }, 5, Side.away, 4, ""),
  )

  half = HalfInning { inning, batting }
  score = Score { away: 3, home }
  now = Situation { half, diamond: Diamond { outs: 0, bases: 0 }, half_runs: 0, score }
  step = Step {
    half,
    cause: :announced(rules.announcement(:next_half(now))),
    score,
    before: 1,
    after: 2,
  }

  expect wording(step, each(Side.all)).join(" ") == "The last inning is announced.{more}"
}

test "a play that went badly for its player is told with no name" {
  expect told(play_of(:single, 2, Move { outs: 1, bases: 1, runs: 0 }), -1)
    == "A single. A runner is out. Runner on first, two out."
  expect told(play_of(:groundout, 4, Move { outs: 1, bases: 0, runs: 1 }), 1)
    == "A groundout. A run scores."
  expect told(play_of(:strikeout, 0, Move { outs: 0, bases: 1, runs: 0 }), each(-1, 1))
    == "A strikeout. Runner on first, one out."
  expect told(play_of(:steal, 5, Move { outs: 1, bases: 0, runs: 1 }), 1)
    == "A stolen base. A runner is out. A run scores."
}

test "a play is judged for the player's own team, whichever team is charted" {
  play = play_of(:double, 2, Move { outs: 0, bases: 2, runs: 1 })
  rise = Step { half: play.before.half, cause: :play(play), score: play.score, before: 1, after: 2 }
  fall = Step { ..rise, after: 0 }
  expect wording(rise, :home)[0] == "Bea doubles." and wording(fall, :away)[0] == "Bea doubles."
  expect wording(fall, :home)[0] == "A double." and wording(rise, :away)[0] == "A double."
}

test "a good play with no name in the records is still told" {
  play = Play { ..play_of(:triple, 0, Move { outs: 0, bases: 4, runs: 0 }), players: Players {} }
  expect told(play, 1) == "A triple. Runner on third, one out."
}

test "whatever happens, nobody is named for a mistake" (
  kind: Kind,
  bases: Bases,
  move: Move,
  gain: i8,
) {
  text = told(play_of(kind, bases, move), gain)
  if text.contains("Bea") {
    expect gain > 0 and kind is :single | :double | :triple | :home_run | :walk | :sacrifice
  }

  if text.contains("Ray") { expect gain > 0 and kind == :steal and move.outs == 0 }
  if text.contains("Pia") { expect gain < 0 and kind == :strikeout and move.outs > 0 }
  if text.contains("Fin") {
    expect gain < 0 and move.outs > 0 and (kind.needs_out or kind == :fielders_choice)
  }
}

test "the largest swings come first, and a play that changes nothing gets no caption" {
  expect largest([1, 9, 0, 4, 9, 2, 3, 1]) == [1, 4, 3, 6, 5]
  expect largest([0, 7, 0]) == [1]
}

test "both teams' charts get the same captions, on the largest swings" (seed: u64) {
  season = sandlot.season(seed, 1, style: each(sandlot.often_called, sandlot.hurried)).games
  league_odds = odds_for(season)
  steps = story.line(season[0], league_odds, :home)
  captions = choose(steps, :home)
  expect captions == choose(story.line(season[0], league_odds, :away), :away)

  sizes = steps.map(step => (step.after - step.before).abs())
  expect captions.map(caption => sizes[caption.index]) == sizes.sorted().reversed()[..5]
}
