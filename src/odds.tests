import ./games { Game }
import ./sandlot { youth_rules }
import ./scorer { walks }

pub fn odds_for(season: [Game], rules: Rules = youth_rules) -> Odds {
  Odds(rules, habits.learn(season))
}

fn opening_at(inning: league.Positive, batting: Side, away: Size, home: Size) -> Situation {
  diamond = Diamond { outs: 0, bases: 0 }
  Situation {
    half: HalfInning { inning, batting },
    diamond,
    half_runs: 0,
    score: Score { away, home },
  }
}

// The slow model follows every play forward, as a game is replayed, and shares none of the tables
// or shortcuts. It stops following a game that's far longer than any that's likely.
fn slow_chance(
  now: Situation,
  rules: Rules,
  learned: Habits,
  edit known: Map<Situation, F64>,
) -> F64 {
  if known.get(now) is some(chance) { return chance }
  if now.half_runs > 40 or now.half.inning > rules.innings + 25 { return 0.5 }

  var total = 0.0
  for move, chance in learned.next_moves(now.diamond) {
    // A move has no kind, but that only decides how much a game is won by.
    (score, next) = rules.after(now, :single, move)
    total += chance * slow_chance_after(score, next, rules, learned, edit known)
  }

  known[now] = total
  total
}

// Between innings, the umpire may call the game, or else may announce that the next is the last.
fn slow_chance_after(
  score: Score,
  next: league.Next,
  rules: Rules,
  learned: Habits,
  edit known: Map<Situation, F64>,
) -> F64 {
  as_it_stands = F64(1 + (score.home - score.away).sign()) / 2.0
  :same_half(later) | :next_half(later) = next else return as_it_stands

  // Only the difference in runs matters, and leaving out the rest saves work.
  common = min(score.away, score.home)
  now = Situation { ..later, score: Score { away: score.away - common, home: score.home - common } }
  usual = slow_chance(now, rules, learned, edit known)
  if next is :same_half(_) or now.half.batting == :home { return usual }

  last = slow_chance(Situation { ..now, announced: :before_inning }, rules, learned, edit known)
  called = learned.call_chance(now.half.inning - 1)
  announced = learned.announcement_chance(now.half.inning)
  called * as_it_stands + (1.0 - called) * (announced * last + (1.0 - announced) * usual)
}

test "the chances match a model that follows every play forward" {
  rules = each(
    Rules { innings: 1, extra_innings: 0 },
    Rules { innings: 3, run_cap: 3 },
    Rules { innings: 6, run_cap: 2 },
    Rules { innings: 2, run_cap: 2, uncapped_from: 3, extra_innings: 1, extra_innings_bases: "2" },
    Rules {
      innings: 4,
      run_cap: 4,
      mercy: [league.Mercy { lead: 3, after_inning: 2 }],
      extra_innings: 0,
    },
    Rules { innings: 4, run_cap: 2, uncapped_if_announced: true },
    Rules { innings: 1, run_cap: 1, uncapped_if_announced: true, extra_innings_bases: "2" },
  )

  style = each(sandlot.often_called, sandlot.Style {
    calls: 0.3,
    announces_early: 0.3,
    announces_late: 0.02,
  })

  season = sandlot.season(7, 12, rules, style).games
  learned = habits.learn(season)
  odds = Odds(rules, learned)
  var known = Map<Situation, F64>()
  for play in season.flat_map(game => game.plays) {
    expect (
      F64(odds.at(play.before)) - slow_chance(play.before, rules, learned, edit known) * 1e6
    ).abs() < 1.0

    if play.next is :next_half(_) {
      at_end = odds.at_end_of(play.before.half, play.before.announced, play.score)
      slow = slow_chance_after(play.score, play.next, rules, learned, edit known)
      expect (F64(at_end) - slow * 1e6).abs() < 1.0
    }
  }
}

test "a game starts even, and a bigger lead never hurts" (seed: u64, small: sandlot.SmallRules) {
  rules = small.rules()
  odds =
    odds_for(sandlot.season(seed, 2, rules, each(sandlot.Style {}, sandlot.hurried)).games, rules)
  expect odds.at(rules.first_pitch()) == certain / 2
  for inning in 1..=rules.innings {
    expect List.filled_by(25, home => odds.at(opening_at(inning, :away, 12, home))).is_sorted()
  }
}

// The range of a chance is left to a check at run time, so this tries it where rounding is worst:
// in a league with no walks, and in one whose rallies hardly ever end.
test "extreme habits give every situation a chance that's in range" {
  rules = each(Rules { innings: 3 }, Rules { innings: 3, run_cap: 2 })
  style = sandlot.Style { walks: each(0.0, 0.99) }
  odds = odds_for(sandlot.season(1, 2, Rules { innings: 3 }, style).games, rules)
  for inning in 1..=4 {
    for batting in Side.all {
      for diamond in plays.all_diamonds() {
        chances = [0, 120, 199, 200, 201, 280, 400].map(home => odds.at(Situation {
          ..opening_at(inning, batting, 200, home),
          diamond,
        }))

        expect chances.is_sorted() and chances[0] == 0 and chances[6] == certain
      }
    }
  }
}

test "a deficit beyond the cap is hopeless, unless the last inning is uncapped" {
  season = sandlot.season(1, 10).games
  capped = odds_for(season, Rules { ..youth_rules, uncapped_from: none })
  expect capped.at(opening_at(6, :home, 6, 0)) == 0
  expect capped.at(opening_at(6, :home, 5, 0)) > 0
  expect odds_for(season).at(opening_at(6, :home, 6, 0)) > 0
  expect capped.at(opening_at(1, :home, 100_000, 0)) == 0
}

test "the hope of an uncapped inning keeps a team alive that the cap would have beaten" {
  capped = Rules { innings: 4, run_cap: 2 }
  uncapped = Rules { ..capped, uncapped_if_announced: true }
  style = sandlot.Style { announces_early: 0.3 }
  nine_down = opening_at(2, :home, 9, 0)
  expect odds_for(sandlot.season(1, 20, uncapped, style).games, uncapped).at(nine_down) > 0
  expect odds_for(sandlot.season(1, 20, capped, style).games, capped).at(nine_down) == 0
  expect odds_for(sandlot.season(1, 20, uncapped).games, uncapped).at(nine_down) == 0
}

// Every situation borrows a little of the fluke, so its effect adds up over a rally.
test "a grand slam or a triple play moves no chance of winning by more than a few points" {
  (other_games, most) = each((0, 60_000), (12, 25_000))
  others = sandlot.season(5, other_games).games
  fluke = scorer.row(each("home_run,0,,4", "groundout,3,,0"))
  [before, after] = [walks, walks + [fluke]].map(half => {
    odds_for(others + scorer.read(scorer.write([[half + scorer.called]]), youth_rules))
  }) else panic("there are two")

  for diamond in plays.all_diamonds() {
    for inning in 1..=7 {
      for away in 0..=12 {
        now = Situation { ..opening_at(inning, :home, away, 6), diamond }
        expect (after.at(now) - before.at(now)).abs() < most
      }
    }
  }
}

test "a league with more walks has more comebacks" {
  tidy = odds_for(sandlot.season(1, 20, style: sandlot.Style { walks: 0.05 }).games)
  wild = odds_for(sandlot.season(1, 20, style: sandlot.Style { walks: 0.4 }).games)
  three_down = opening_at(6, :home, 3, 0)
  expect wild.at(three_down) > 2 * tidy.at(three_down)
}

test "teams win other games about as often as the chances say" {
  set_time_limit(120s)
  (rules, style) = each(
    (youth_rules, sandlot.Style {}),
    (youth_rules, sandlot.Style { calls: 0.5 }),
    (Rules { ..youth_rules, uncapped_if_announced: true }, sandlot.hurried),
  )

  odds = odds_for(sandlot.season(1, 100, rules, style).games, rules)

  // For each fifth of the scale, this has the total error and the number of plays.
  var fifths = List.filled(5, (0, 0))
  for game in sandlot.season(2, 2000, rules, style).games {
    earned = (1 + game.score.lead().sign()) * certain / 2
    for play in game.plays {
      chance = odds.at(play.before)
      edit fifth = fifths[chance * 5 / (certain + 1)]
      fifth = (fifth.0 + earned - chance, fifth.1 + 1)
    }
  }

  for (error, count) in fifths { expect (error / count).abs() < certain * 3 / 100 }
}
